import ./puzzles { Puzzle, distance, every_sequence, face_with, may_follow, openings }

// A jaw that opens in steps of 2 mm, whose mouths are MM, FF, EH, AH and AH.
const ladder = [
  face_with(0, 0), face_with(1, 20), face_with(2, 40), face_with(3, 60, :rose),
  face_with(4, 80, :honey),
]

const climb = Shot { start: 0, end: 4, frames: 5, step_limit: 20 }

fn climb_with(frame: Frame, mouth: Mouth) -> Shot {
  Shot { ..climb, mouths: Map.of_pairs([(frame, mouth)]) }
}

test "too few frames leave a gap before the ending face" {
  expect find(ladder, Stock {}, climb) is none
  expect find(ladder, Stock {}, Shot { ..climb, frames: 3 })
    == :gap(Gap { lead_in: [0, 1], next: 4, size: 60 })
}

test "a mouth that's required too early leaves a gap before its frame" {
  expect find(ladder, Stock {}, climb_with(2, :ah))
    == :gap(Gap { lead_in: [0, 1], next: 3, size: 40 })
}

test "a face that's out is named if it's an end, and otherwise leaves a gap" {
  var stock = Stock {}
  stock.move([3], :kitchen)
  expect find(ladder, stock, climb) == :gap(Gap { lead_in: [0, 1, 2, 2], next: 4, size: 40 })
  stock.move([4], :harbour)
  expect find(ladder, stock, climb) == :face_out(4, 4, :harbour)
}

test "ends in mismatched paint block the shot" {
  var stock = Stock {}
  stock.mark(:honey, :peach, true)
  expect find(ladder, stock, climb) == :ends_clash
}

test "a mouth that can't be had is named" {
  expect find(ladder, Stock {}, climb_with(2, :oo)) == :no_such_mouth(2, :oo)
  expect find(ladder, Stock {}, climb_with(4, :mm)) == :wrong_mouth(4, :mm)
  expect find(ladder, Stock {}, climb_with(5, :ah)) == :mouth_past_end(5, :ah)
}

fn pinned(take pins: List<(Frame, FaceId)>) -> Shot { Shot { ..climb, pins: Map.of_pairs(pins) } }

test "a pin that can't be had is named, with its fault" {
  expect find(ladder, Stock {}, pinned([(2, 2), (0, 0), (4, 4)])) is none
  expect find(ladder, Stock {}, pinned([(5, 4)])) == :bad_pin(5, 4, :past_end)
  expect find(ladder, Stock {}, pinned([(4, 3)])) == :bad_pin(4, 3, :on_an_end)
  expect find(ladder, Stock {}, pinned([(0, 1)])) == :bad_pin(0, 1, :on_an_end)
  expect find(ladder, Stock {}, Shot { ..climb_with(2, :mm), pins: Map.of_pairs([(2, 2)]) })
    == :bad_pin(2, 2, :lacks(:mm))
  var stock = Stock {}
  stock.move([1, 2], :kitchen)
  expect find(ladder, stock, pinned([(2, 2), (1, 1)])) == :bad_pin(1, 1, :out(:kitchen))
}

test "a pin's paint is checked against both ends and the earlier pins" {
  var stock = Stock {}
  stock.mark(:rose, :honey, true)
  expect find(ladder, stock, pinned([(3, 3)])) == :bad_pin(3, 3, :clash(4, 4))
  expect find(ladder, stock, pinned([(3, 3)]).reversed()) == :bad_pin(1, 3, :clash(0, 4))
  expect find(ladder, stock, Shot { ..pinned([(3, 4), (1, 3)]), end: 2 })
    == :bad_pin(3, 4, :clash(1, 3))
}

test "a pin that comes too soon leaves a gap before its frame" {
  expect find(ladder, Stock {}, pinned([(2, 3)]))
    == :gap(Gap { lead_in: [0, 1], next: 3, size: 40 })
}

test "a shot is blocked just when it has no sequence, and its gap is the smallest" (
  puzzle: Puzzle,
) {
  (faces, stock, shot) = (puzzle.faces(), puzzle.stock(), each(puzzle.shots()))
  found = find(faces, stock, shot)
  expect (found is none) == not every_sequence(faces, stock, shot).is_empty()
  some(:gap(gap)) = found else return
  lead_ins = openings(faces, stock, shot, gap.lead_in.size)
  sizes = lead_ins.flat_map(ids => {
    faces
      .filter(face => may_follow(faces, stock, shot, ids, face))
      .map(face => distance(faces[ids[ids.size - 1]], face))
  })

  expect lead_ins.has(gap.lead_in) and may_follow(faces, stock, shot, gap.lead_in, faces[gap.next])
  expect gap.size == distance(faces[gap.lead_in[gap.lead_in.size - 1]], faces[gap.next])
  expect gap.size == sizes.min() and gap.size > shot.step_limit
}
