// When no other offer is enough, finds a pin that's in the way, though it isn't the blamed one.
part of advice

// Of the frames whose unpinning gives a sequence, the nearest to the blocked one.
fn nearest_to_unpin(steps: Steps, stock: Stock, shot: Shot, blocked_frame: Size) -> Frame? {
  proved require shot.is_in(steps.faces) and steps.limit == shot.step_limit
  claim never panics
  claim if result is some(frame) {
    is_nearest_to_unpin(frame, steps.faces, stock, shot, blocked_frame)
  } else {
    every frame, _ in shot.pins {
      not is_way_out(Change.unpin(frame), steps.faces, stock, shot)
    }
  }

  suspects = worth_unpinning(steps, stock, shot, blocked_frame)
  mending = suspects.filter(frame => works(:unpin(frame), steps, stock, shot))
  prove every frame in suspects {
    mending.has(frame) == is_way_out(Change.unpin(frame), steps.faces, stock, shot)
  }

  mending.min_by(frame => ((frame - blocked_frame).abs(), -frame))
}

// The pins on either side of a blocking step usually block the shot by themselves. Then unpinning
// another is no use, which saves a search for each.
fn worth_unpinning(steps: Steps, stock: Stock, shot: Shot, blocked_frame: Size) -> List<Frame> {
  proved require shot.is_in(steps.faces) and steps.limit == shot.step_limit
  claim never panics
  claim every frame in result { shot.pins.has(frame) }
  claim every frame, _ in shot.pins {
    result.has(frame) or not is_way_out(Change.unpin(frame), steps.faces, stock, shot)
  }

  before = to_blame(shot.pins, blocked_frame - 1)
  beside = shot.pins.filter((frame, _) => frame == blocked_frame or frame == before)
  if feasibility.is_possible(steps, stock, Shot { ..shot, pins: beside }) {
    return shot.pins.keys()
  }

  proof other_pins_are_innocent(beside, steps.faces, stock, shot)
  beside.keys()
}
