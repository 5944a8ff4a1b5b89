fn spans(take pins: List<(Frame, FaceId)>) -> List<(Int, Int, Int, Int)> {
  shot = Shot { start: 1, end: 2, frames: 8, step_limit: 40, pins: Map.of_pairs(pins) }
  stretches(shot).map(it => (Int(it.from), Int(it.to), Int(it.start), Int(it.end)))
}

test "the pins divide a shot, in whatever order they were made" {
  expect spans([(5, 9), (1, 7), (6, 9)]) == [(0, 1, 1, 7), (1, 5, 7, 9), (5, 6, 9, 9), (6, 7, 9, 2)]
}

test "a shot is one stretch if no pin is between its ends" {
  expect spans([]) == [(0, 7, 1, 2)]
  expect spans([(0, 1), (7, 2), (8, 9)]) == [(0, 7, 1, 2)]
}
