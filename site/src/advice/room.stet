// Offers more room, which is more frames at the end, larger steps or both.
part of advice

// When more frames and larger steps are both needed, these limits are tried.
const fallback_limits = [40, 60, loosest_limit]

// The fewest frames that would do, and the smallest steps, or failing those a change to both.
fn room_changes(steps: Steps, stock: Stock, shot: Shot) -> List<Change> {
  proved require shot.is_in(steps.faces)
  claim never panics
  claim every change in result {
    change is :more_room(_, _) and is_way_out(change, steps.faces, stock, shot)
  }

  claim offers_fewest_frames(result, steps.faces, stock, shot)
  claim offers_lowest_limit(result, steps.faces, stock, shot)
  claim offers_some_room(result, steps.faces, stock, shot)

  looser = List.filled_by((loosest_limit - shot.step_limit) / limit_notch, n => {
    Change.more_room(shot.frames, shot.step_limit + (n + 1) * limit_notch)
  })

  prove every notch: StepLimit {
    if notch > shot.step_limit {
      looser[(notch - shot.step_limit) / limit_notch - 1] == :more_room(shot.frames, notch)
    }
  }

  var single = List<Change>()
  if first_that_works(longer(shot, shot.step_limit), steps, stock, shot) is some(change) {
    single.push(change)
  }

  if first_that_works(looser, steps, stock, shot) is some(change) { single.push(change) }
  if not single.is_empty() { return single }
  both = more_of_both(steps, stock, shot)
  prove every frames: FrameCount {
    every notch: StepLimit {
      if frames >= shot.frames
          and notch >= shot.step_limit
          and (frames > shot.frames or notch > shot.step_limit)
          and is_way_out(Change.more_room(frames, notch), steps.faces, stock, shot) {
        frames > shot.frames and notch > shot.step_limit and both is not none
      }
    }
  }

  if both is some(change) { [change] } else { [] }
}

fn more_of_both(steps: Steps, stock: Stock, shot: Shot) -> Change? {
  proved require shot.is_in(steps.faces)
  claim never panics
  claim if result is some(change) {
    change is :more_room(_, _) and is_way_out(change, steps.faces, stock, shot)
  } else {
    every frames: FrameCount {
      every notch: StepLimit {
        if frames > shot.frames and notch > shot.step_limit {
          not is_way_out(Change.more_room(frames, notch), steps.faces, stock, shot)
        }
      }
    }
  }

  prove every frames: FrameCount {
    every notch: StepLimit {
      if is_way_out(Change.more_room(frames, notch), steps.faces, stock, shot) {
        is_way_out(Change.more_room(frames, loosest_limit), steps.faces, stock, shot)
      }
    }
  } by {
    more_room_never_hurts(
      steps.faces,
      stock,
      shot,
      :more_room(frames, notch),
      :more_room(frames, loosest_limit),
    )
  }

  for limit in fallback_limits {
    if limit <= shot.step_limit { continue }
    if first_that_works(longer(shot, limit), Steps(steps.faces, limit), stock, shot) is some(both) {
      return both
    }
  }

  none
}

fn longer(shot: Shot, limit: StepLimit) -> List<Change> {
  claim every frames: FrameCount {
    if frames > shot.frames {
      result.has(:more_room(frames, limit))
        and result[frames - shot.frames - 1] == :more_room(frames, limit)
    }
  }

  List.filled_by(most_frames - shot.frames, n => Change.more_room(shot.frames + n + 1, limit))
}

// More room never hurts, since a face can be held. So the list can be searched by halves.
fn first_that_works(by_room: [Change], steps: Steps, stock: Stock, shot: Shot) -> Change? {
  proved require shot.is_in(steps.faces)
  proved require every later in 0..by_room.size {
    every earlier in 0..=later { has_no_more_room(by_room[earlier], by_room[later]) }
  }

  claim if result is some(change) {
    by_room.has(change) and is_way_out(change, steps.faces, stock, shot)
  }

  claim every change in by_room {
    if is_way_out(change, steps.faces, stock, shot) {
      result is some(first) and has_no_more_room(first, change)
    }
  }

  prove every tight in by_room {
    every roomy in by_room {
      if has_no_more_room(tight, roomy) and is_way_out(tight, steps.faces, stock, shot) {
        is_way_out(roomy, steps.faces, stock, shot)
      }
    }
  } by {
    more_room_never_hurts(steps.faces, stock, shot, tight, roomy)
  }

  by_room.get(by_room.partition_point(change => not works(change, steps, stock, shot)))
}
