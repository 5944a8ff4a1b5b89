// This goes to box 10, then to box 1, holds a face there, and comes back to box 10.
const ids = [217, 5, 5, 0, 216]

test "each box is listed once, in order, with each of its faces once" {
  expect boxes(ids) == [1, 10]
  expect faces_in(1, ids) == [0, 5] and faces_in(10, ids) == [216, 217]
  expect boxes([]).is_empty() and boxes_to_fetch([]).is_empty()
}

test "the list gives the shelf and the slot at each edge of a box, a shelf and the wall" {
  places = boxes_to_fetch([1151, 192, 191, 24, 23, 0])
    .flat_map(box => box.picks.map(pick => (box.shelf, box.number, pick.slot)))
  expect places == [(1, 1, 1), (1, 1, 24), (1, 2, 1), (1, 8, 24), (2, 9, 1), (6, 48, 24)]
}

test "the text says where each face is, and which frames it's for" {
  shot = Shot { start: 217, end: 216, frames: 5, step_limit: 80 }
  expect as_text(Sequence { style: :together, ids, off_course: [] }, shot).lines() == [
    "Wren, 10-02 to 10-01, 5 frames",
    "Box 1, shelf 1: slot 1 (frame 4); slot 6 (frames 2, 3)",
    "Box 10, shelf 2: slot 1 (frame 5); slot 2 (frame 1)",
  ]
}
