const calm = Pose { jaw: 0, lip_width: 180, lip_curl: 0, brow_lift: 0, brow_tilt: 0 }
const amazed = Pose { jaw: 80, lip_width: 180, lip_curl: 0, brow_lift: 40, brow_tilt: 0 }
const five_frames = Shot { start: 0, end: 1, frames: 5, step_limit: 40 }

test "the plain guide moves everything by equal amounts" {
  found = aims(five_frames, calm, amazed, :together)
  expect found.map(aim => aim.pose.jaw) == [0, 20, 40, 60, 80]
  expect found.map(aim => aim.pose.brow_lift) == [0, 10, 20, 30, 40]
  expect found.map(aim => aim.stride) == [0, 30, 30, 30, 30]
}

test "halfway through, whichever part leads is ahead and the other is behind" {
  brows = aims(five_frames, calm, amazed, :brows_first)[2].pose
  mouth = aims(five_frames, calm, amazed, :mouth_first)[2].pose
  expect (brows.brow_lift, brows.jaw) == (29, 22)
  expect (mouth.brow_lift, mouth.jaw) == (11, 58)
}

test "the guide passes through a required mouth" (style: Style) {
  var shot = five_frames
  shot.set_mouth(2, :mm)
  expect aims(shot, calm, amazed, style).map(aim => aim.pose.jaw) == [0, 0, 0, 40, 80]
}

test "a guide runs from the starting pose to the ending one" (
  shot: Shot,
  start: Pose,
  end: Pose,
  style: Style,
) {
  found = aims(shot, start, end, style)
  expect found.size == shot.frames and found[0].pose == start and found.last()?.pose == end
}
