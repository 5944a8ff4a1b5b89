import ./stretch { stretches }

// Faces 0, 1 and 2 measure (0, 142, -32, 32, 26), (0, 181, -28, 27, 20) and (0, 200, -35, 33, 29).
test "each step is measured, and a hold is zero" {
  expect steps([0, 1, 1, 2]) == [54, 0, 41]
  expect step_range([0, 1, 2]) == (41, 54)
  expect steps([]).is_empty()
}

test "the evenest sequence isn't always the one with the smallest steps" {
  halting = Sequence { style: :together, ids: [1, 1, 2], off_course: [] }
  steady = Sequence { style: :brows_first, ids: [0, 1, 2], off_course: [] }
  expect evenest([halting, steady]) == steady
  expect evenest([]) is none
}

test "a sequence is named for the part that really moves first" {
  // Going down a shelf moves the brows, and going down a box opens the jaw.
  (start, lowered, opened, both) =
    (library.id_at(5, 2), library.id_at(45, 2), library.id_at(5, 22), library.id_at(45, 22))
  expect style_of([start, lowered, both]) == :brows_first
  expect style_of([start, opened, both]) == :mouth_first
  expect style_of([start, both, both]) == :together and style_of([start, start, start]) == :together
  second = Sequence { style: :brows_first, ids: [start, opened, both], off_course: [] }
  expect title(second) == "B · Mouth first"
}

test "in a shot with pins, the mark gives the frames of each stretch that's off course" {
  plain = Shot { start: 0, end: 0, frames: 12, step_limit: 40 }
  pinned = Shot { ..plain, pins: Map.of_pairs([(3, 1), (5, 2), (8, 1)]) }
  (shot, numbers, mark) = each<(Shot, List<Int>, Text?)>(
    (plain, [], none),
    (plain, [0], some("Goes out of its way")),
    (pinned, [], none),
    (pinned, [1], some("Goes out of its way in frames 4 to 6")),
    (pinned, [0, 3], some("Goes out of its way in frames 1 to 4 and 9 to 12")),
    (pinned, [0, 1, 3], some("Goes out of its way in frames 1 to 4, 4 to 6 and 9 to 12")),
  )
  off_course = numbers.map(at => stretches(shot)[at])
  expect off_course_mark(Sequence { style: :together, ids: [], off_course }, shot) == mark
}
