test "reversing a shot swaps its faces and mirrors its mouths" {
  var shot = Shot { start: 1, end: 2, frames: 6, step_limit: 40 }
  shot.set_mouth(1, :oh)
  shot.set_mouth(9, :mm)
  reversed = shot.reversed()
  expect (reversed.start, reversed.end) == (2, 1)
  expect [1, 4, 9].map(frame => reversed.mouth_on(frame)) == [none, some(:oh), some(:mm)]
}

test "reversing a shot mirrors its pins, but for one that's past the end" {
  shot = Shot {
    start: 1,
    end: 2,
    frames: 6,
    step_limit: 40,
    pins: Map.of_pairs([(1, 7), (5, 8), (9, 9)]),
  }

  expect shot.reversed().pins == Map<Frame, FaceId>.of_pairs([(4, 7), (0, 8), (9, 9)])
}

test "a shot that was saved before there were pins has none" {
  text = `{"stet_version":2,"start":1,"end":2,"frames":6,"step_limit":40,"mouths":[]}`
  expect json.decode<Shot>(text) == Shot { start: 1, end: 2, frames: 6, step_limit: 40 }
}

test "reversing twice changes nothing" (shot: Shot) { expect shot.reversed().reversed() == shot }

test "a shot reads back as it was saved" (shot: Shot) {
  expect json.decode<Shot>(json.encode(shot)) == shot
}

test "a shot that an earlier version saved is kept, with its limit on the notch at or below it" {
  (saved, limit) = each((20, 20), (24, 20), (25, 25), (28, 25), (79, 75), (80, 80))
  text = "\{\"start\":1,\"end\":2,\"frames\":6,\"step_limit\":{saved},\"mouths\":[[1,\"oh\"]]}"
  mouths = Map<Frame, Mouth>.of_pairs([(1, :oh)])
  expect json.decode<Shot>(text) == Shot { start: 1, end: 2, frames: 6, step_limit: limit, mouths }
}
