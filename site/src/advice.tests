import random
import ./face { Batch }
import ./puzzles { Puzzle, every_sequence, face_with, notches }
import ./search

// A jaw that opens in steps of 1 mm. Faces 6 to 9 have the mouth AH.
const ladder =
  List.filled_by(10, id => face_with(id, id * 10, if id == 8 { :rose } else { :peach }))

const climb = Shot { start: 0, end: 8, frames: 5, step_limit: 20 }

fn advice_for(shot: Shot, stock: Stock = Stock {}, faces: [Face] = ladder) -> Advice {
  advise(faces, stock, shot, blockage.find(faces, stock, shot) else panic("it isn't blocked"))
}

fn enough(take changes: List<Change>) -> Advice { Advice { changes, is_enough: true } }

test "a rushed shot is offered the fewest frames and the smallest steps that would do" {
  expect advice_for(Shot { ..climb, frames: 3 }) == enough([:more_room(5, 20), :more_room(3, 40)])
}

test "any number of frames can be the fewest that would do" {
  needed = each(4..=36)
  faces = List.filled_by(needed, id => face_with(id, id * 20 - 350))
  shot = Shot { start: 0, end: needed - 1, frames: each(3, needed - 1), step_limit: 20 }
  expect advice_for(shot, faces: faces).changes[0] == :more_room(needed, 20)
}

test "any notch can be the lowest that would do" {
  needed = each(notches[1..])
  faces = List.filled_by(3, id => face_with(id, id * needed))
  shot = Shot { start: 0, end: 2, frames: 3, step_limit: each(20, needed - 5) }
  expect advice_for(shot, faces: faces) == enough([:more_room(3, needed)])
}

test "a mouth can be moved up to three frames either way, and no further" {
  // Only the middle frame leaves the jaw time to open this far and to close again.
  (faces, from) = (List.filled_by(4, id => face_with(id, id * 20)), each(0, 1, 2, 4, 5, 6, 7))
  var shot = Shot { start: 0, end: 0, frames: 7, step_limit: 20 }
  shot.set_mouth(from, :ah)
  moves = advice_for(shot, faces: faces).changes.filter(change => change is :move_mouth(_, _, _))
  expect moves == if from < 7 { [Change.move_mouth(from, 3, :ah)] } else { [] }
}

test "a mouth that's too early can be given larger steps, moved or dropped" {
  shot = Shot { ..climb, mouths: Map.of_pairs([(2, Mouth.ah)]) }
  expect advice_for(shot)
    == enough([:more_room(5, 30), :move_mouth(2, 3, :ah), :drop_mouth(2, :ah)])
}

test "a mouth that's past the end can be given its frame back" {
  shot = Shot { ..climb, mouths: Map.of_pairs([(8, Mouth.ah)]) }
  expect advice_for(shot) == enough([:more_room(9, 20), :drop_mouth(8, :ah)])
}

test "larger steps are offered when they'd get round the paint that rules a mouth out" {
  // The only FF in reach is in Rose, which the only EH doesn't match.
  faces = [
    face_with(0, 0),
    face_with(1, 15, :rose),
    face_with(2, 15, brow_lift: 15),
    face_with(3, 30, :honey, brow_lift: 5),
  ]
  var stock = Stock {}
  stock.mark(:rose, :honey, true)
  mouths = Map<Frame, Mouth>.of_pairs([(1, Mouth.ff), (2, Mouth.eh)])
  shot = Shot { start: 0, end: 0, frames: 5, step_limit: 20, mouths }
  expect blockage.find(faces, stock, shot) == :no_such_mouth(2, :eh)
  expect advice_for(shot, stock, faces) == enough([:more_room(5, 30), :drop_mouth(2, :eh)])
}

test "a shot that's far too rushed is offered more frames and larger steps together" {
  faces = [
    face_with(0, 0), face_with(1, 55), face_with(2, 110), face_with(3, 165), face_with(4, 220),
  ]
  shot = Shot { start: 0, end: 4, frames: 3, step_limit: 20 }
  blocked = blockage.find(faces, Stock {}, shot) else panic("it isn't blocked")
  expect advise(faces, Stock {}, shot, blocked) == enough([:more_room(5, 60)])
}

test "an end that's out or mismatched is replaced by its closest lookalike" {
  var stock = Stock {}
  stock.move([7], :kitchen)
  stock.mark(:rose, :peach, true)
  expect advice_for(Shot { ..climb, step_limit: 30 }, stock) == enough([:end_on(9)])
  expect advice_for(Shot { ..climb, start: 7, end: 0 }, stock) == enough([:start_on(6)])
}

test "a lookalike that gives a sequence comes before a closer one, if it's within 3.0 mm" {
  var stock = Stock {}
  stock.move([2], :kitchen)
  for (jaw, offer) in [
    (70, enough([:end_on(4)])),
    (69, Advice { changes: [:end_on(3)], is_enough: false }),
  ] {
    faces = [
      face_with(0, 30),
      face_with(1, 50),
      face_with(2, 100),
      face_with(3, 105),
      face_with(4, jaw),
    ]
    shot = Shot { start: 0, end: 2, frames: 3, step_limit: 20 }
    expect advise(faces, stock, shot, :face_out(2, 2, :kitchen)) == offer
  }
}

test "advice says so when the shot has a second problem" {
  var stock = Stock {}
  stock.move([8], :kitchen)
  expect advice_for(Shot { ..climb, frames: 3 }, stock)
    == Advice { changes: [:end_on(7)], is_enough: false }
}

fn pinned(shot: Shot, take pins: List<(Frame, FaceId)>) -> Shot {
  Shot { ..shot, pins: Map.of_pairs(pins) }
}

test "a pin that's too early can be given larger steps, moved or unpinned" {
  expect advice_for(pinned(climb, [(1, 4)]))
    == enough([:more_room(5, 40), :move_pin(1, 2, 4), :unpin(1)])
}

test "a pin can be moved up to three frames either way, and no further" {
  (faces, from) = (List.filled_by(4, id => face_with(id, id * 20)), each(0, 1, 2, 4, 5, 6, 7))
  shot = pinned(Shot { start: 0, end: 0, frames: 7, step_limit: 20 }, [(from, 3)])
  moves = advice_for(shot, faces: faces).changes.filter(change => change is :move_pin(_, _, _))
  expect moves == if from < 7 { [Change.move_pin(from, 3, 3)] } else { [] }
}

test "a pin and a mouth that share a frame can each move off it, later on a tie, but not past another" {
  var shot = pinned(Shot { start: 1, end: 1, frames: 7, step_limit: 20 }, [(3, 1)])
  shot.set_mouth(3, :mm)
  expect advice_for(shot)
    == enough([:move_mouth(3, 4, :mm), :move_pin(3, 4, 1), :drop_mouth(3, :mm), :unpin(3)])
  if each(true, false) { shot.set_pin(4, 1) } else { shot.set_mouth(4, :ff) }
  expect advice_for(shot)
    == enough([:move_mouth(3, 2, :mm), :move_pin(3, 2, 1), :drop_mouth(3, :mm), :unpin(3)])
}

test "a pin's lookalike has to match the other pins, and so does an end's" {
  faces = [
    face_with(0, 30), face_with(1, 40), face_with(2, 41, :rose), face_with(3, 43),
    face_with(4, 35, :honey),
  ]
  var stock = Stock {}
  stock.move([1], :kitchen)
  stock.mark(:rose, :honey, true)
  shot = Shot { start: 0, end: 0, frames: 5, step_limit: 20 }
  expect advice_for(pinned(shot, [(1, 1)]), stock, faces) == enough([:repin(1, 2), :unpin(1)])
  expect advice_for(pinned(shot, [(1, 1), (3, 4)]), stock, faces)
    == enough([:repin(1, 3), :unpin(1)])
  expect advice_for(pinned(Shot { ..shot, end: 1 }, [(3, 4)]), stock, faces) == enough([:end_on(3)])
}

test "if no one change is enough, unpinning is still offered" {
  var stock = Stock {}
  stock.move([4], :kitchen)
  shot =
    pinned(Shot { ..climb, frames: 7, mouths: Map.of_pairs([(1, Mouth.ff)]) }, [(2, 4), (3, 4)])
  expect advice_for(shot, stock) == Advice { changes: [:unpin(2)], is_enough: false }
}

test "of two other pins that would do, the nearer is unpinned, or the later on a tie" {
  // The jaw can only open by way of Rose or Honey, and each pin's paint rules one of them out.
  faces = [
    face_with(0, 0), face_with(1, 0, :apricot), face_with(2, 60, :rose), face_with(3, 60, :honey),
    face_with(4, 120), face_with(5, 120, :ivory),
  ]
  var stock = Stock {}
  stock.mark(:apricot, :rose, true)
  stock.mark(:honey, :ivory, true)
  (earlier, later, unpinned) = each((2, 7, 2), (1, 6, 6), (1, 7, 7))
  shot = Shot { start: 0, end: 4, frames: 9, step_limit: 80 }
  expect advice_for(pinned(shot, [(earlier, 1), (4, 4), (later, 5)]), stock, faces)
    == enough([:unpin(unpinned)])
}

test "a change gives a sequence just when the advice says that it's enough" (puzzle: Puzzle) {
  (faces, stock, shot) = (puzzle.faces(), puzzle.stock(), each(puzzle.shots()))
  advice = advise(faces, stock, shot, blockage.find(faces, stock, shot) else return)
  for change in advice.changes {
    expect every_sequence(faces, stock, change.applied_to(shot)).is_empty() != advice.is_enough
  }
}

// Where a mouth or a pin may move to, with the nearest first, and the later of two as near.
fn targets(from: Frame, shot: Shot) -> List<Frame> {
  var found = List<Frame>()
  for to in reverse 1..shot.frames - 1 {
    in_the_way = (shot.mouths.keys() + shot.pins.keys()).filter(
      frame => min(from, to) <= frame <= max(from, to)
    )
    if 1 <= (to - from).abs() <= 3 and in_the_way.all(frame => frame == from) { found.push(to) }
  }

  found.sorted_by(to => (to - from).abs())
}

test "the advice has the smallest of each kind of change that trying them in turn finds" (
  puzzle: Puzzle,
) {
  (faces, stock, shot) = (puzzle.faces(), puzzle.stock(), each(puzzle.shots()))
  blocked = blockage.find(faces, stock, shot) else return
  var lengths = List<Change>(), limits = List<Change>(), moves = List<Change>()
  for frames in shot.frames + 1..=36 { lengths.push(:more_room(frames, shot.step_limit)) }
  for notch in notches {
    if notch > shot.step_limit { limits.push(:more_room(shot.frames, notch)) }
  }

  var pin_moves = List<Change>(), unpinning = List<Change>()
  if shot.mouths.keys().filter(frame => frame <= blocked.frame(shot)).max() is some(from) {
    moves = targets(from, shot).map(to => Change.move_mouth(from, to, shot.mouths[from]))
  }

  if shot.pins.keys().filter(frame => frame <= blocked.frame(shot)).max() is some(from) {
    pin_moves = targets(from, shot).map(to => Change.move_pin(from, to, shot.pins[from]))
    unpinning.push(:unpin(from))
  }

  advice = advise(faces, stock, shot, blocked)
  offered = advice.changes
  for kind in [lengths, limits, moves, pin_moves, unpinning] {
    if kind == unpinning and not advice.is_enough {
      expect unpinning.all(change => offered.has(change))
      continue
    }

    smallest = kind.first_where(change => {
      not search.sequences(faces, stock, change.applied_to(shot)).is_empty()
    })

    expect offered.filter(change => kind.has(change)) == [smallest].filter_map(change => change)
  }
}

// It's as long and as loose as can be, so more room is never the answer. Its pins are close
// together, so that few can move, and one of them is often all that's wrong.
fn draw_pinned(edit rng: random.Rng) -> Shot {
  var shot = Shot { start: 0, end: 0, frames: 36, step_limit: 80 }, id = 0
  for frame in 27..35 {
    if rng.chance(0.7) { id = (id + rng.below(7) - 3).clamp(0, 7) }
    if rng.chance(0.8) { shot.set_pin(frame, id) }
  }

  shot
}

test "if no other offer is enough, the nearest pin whose unpinning is enough is the one offer" (
  seed: Int,
) {
  var rng = random.new(seed), stock = Stock {}
  faces = List.filled_by(8, id => {
    face_with(id, id * 35, if rng.chance(0.7) { :peach } else { Batch.all[1 + id % 2] })
  })

  stock.mark(:apricot, :rose, true)
  shot = draw_pinned(edit rng)
  blocked = blockage.find(faces, stock, shot) else return
  (advice, at) = (advise(faces, stock, shot, blocked), blocked.frame(shot))
  blamed = shot.pins.keys().filter(frame => frame <= at).max()
  by_nearness = shot.pins.keys().sorted().reversed().sorted_by(frame => (frame - at).abs())
  mending = by_nearness.filter(frame => {
    not search.sequences(faces, stock, Change.unpin(frame).applied_to(shot)).is_empty()
  })

  if not advice.is_enough { expect mending.is_empty() }
  if advice.changes.any(change => change is :unpin(frame) and frame != blamed) {
    expect advice == enough([:unpin(mending[0])]) and not mending.any(frame => frame == blamed)
  }
}
