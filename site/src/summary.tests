// Faces 0, 1 and 2 measure (0, 142, -32, 32, 26), (0, 181, -28, 27, 20) and (0, 200, -35, 33, 29).
test "each swap is measured, and a hold is zero" {
  expect steps([0, 1, 1, 2]) == [54, 0, 41]
  expect step_range([0, 1, 2]) == (41, 54)
  expect steps([]).is_empty()
}

test "the evenest sequence isn't always the one with the smallest steps" {
  halting = Sequence { style: :together, ids: [1, 1, 2] }
  steady = Sequence { style: :brows_first, ids: [0, 1, 2] }
  expect evenest([halting, steady]) == steady
  expect evenest([]) is none
}
