// Faces 0, 1 and 2 measure (0, 142, -32, 32, 26), (0, 181, -28, 27, 20) and (0, 200, -35, 33, 29).
test "each swap is measured, and a hold is zero" {
  expect steps([0, 1, 1, 2]) == [54, 0, 41]
  expect step_range([0, 1, 2]) == (41, 54)
  expect steps([]).is_empty()
}

test "the evenest sequence isn't always the one with the smallest steps" {
  halting = Sequence { style: :together, ids: [1, 1, 2], is_off_course: false }
  steady = Sequence { style: :brows_first, ids: [0, 1, 2], is_off_course: false }
  expect evenest([halting, steady]) == steady
  expect evenest([]) is none
}

test "a sequence is named for the part that really moves first" {
  // Going down a shelf moves the brows, and going down a box opens the jaw.
  (start, lowered, opened, both) =
    (library.id_at(5, 2), library.id_at(45, 2), library.id_at(5, 22), library.id_at(45, 22))
  expect style_of([start, lowered, both]) == :brows_first
  expect style_of([start, opened, both]) == :mouth_first
  expect style_of([start, both, both]) == :together and style_of([start, start, start]) == :together
  second = Sequence { style: :brows_first, ids: [start, opened, both], is_off_course: false }
  expect title(second) == "B · Mouth first"
}
