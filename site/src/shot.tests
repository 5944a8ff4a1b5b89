test "reversing a shot swaps its faces and mirrors its mouths" {
  var shot = Shot { start: 1, end: 2, frames: 6, step_limit: 40 }
  shot.set_mouth(1, :oh)
  shot.set_mouth(9, :mm)
  reversed = shot.reversed()
  expect (reversed.start, reversed.end) == (2, 1)
  expect [1, 4, 9].map(frame => reversed.mouth_on(frame)) == [none, some(:oh), some(:mm)]
}

test "reversing twice changes nothing" (shot: Shot) { expect shot.reversed().reversed() == shot }

test "a shot reads back as it was saved" (shot: Shot) {
  expect json.decode<Shot>(json.encode(shot)) == shot
}
