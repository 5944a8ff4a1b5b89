import ./library { FaceId }

const calm = Pose { jaw: 0, lip_width: 180, lip_curl: 0, brow_lift: 0, brow_tilt: 0 }
const amazed = Pose { jaw: 80, lip_width: 180, lip_curl: 0, brow_lift: 40, brow_tilt: 0 }
const wide = Pose { ..calm, lip_width: 220 }
const five_frames = Shot { start: 0, end: 1, frames: 5, step_limit: 40 }

fn faces_with(poses: [Pose]) -> List<Face> {
  List.filled_by(poses.size, id => Face { id, pose: poses[id], batch: :peach })
}

const faces = faces_with([calm, amazed, wide])

test "the plain guide moves everything by equal amounts" {
  found = aims(faces, five_frames, :together)
  expect found.map(aim => aim.pose.jaw) == [0, 20, 40, 60, 80]
  expect found.map(aim => aim.pose.brow_lift) == [0, 10, 20, 30, 40]
  expect found.map(aim => aim.stride) == [0, 30, 30, 30, 30]
}

test "halfway through, whichever part leads is ahead and the other is behind" {
  brows = aims(faces, five_frames, :brows_first)[2].pose
  mouth = aims(faces, five_frames, :mouth_first)[2].pose
  expect (brows.brow_lift, brows.jaw) == (29, 22)
  expect (mouth.brow_lift, mouth.jaw) == (11, 58)
}

test "the guide passes through a required mouth" (style: Style) {
  var shot = five_frames
  shot.set_mouth(2, :mm)
  expect aims(faces, shot, style).map(aim => aim.pose.jaw) == [0, 0, 0, 40, 80]
}

test "a guide runs from the starting pose to the ending one, by way of the pins" (
  shot: Shot,
  start: Pose,
  end: Pose,
  style: Style,
) {
  pins = Map.of(shot.pins.keys(), frame => (frame, FaceId(2)))
  found = aims(faces_with([start, end, wide]), Shot { ..shot, start: 0, end: 1, pins }, style)
  expect pins.keys().all(frame => not (0 < frame < shot.frames - 1) or found[frame].pose == wide)
  expect found.size == shot.frames and found[0].pose == start and found.last()?.pose == end
}

test "each stretch has its own pace, and a mouth in one doesn't keep the other's from leading" {
  var shot = Shot { start: 0, end: 0, frames: 7, step_limit: 40, pins: Map.of_pairs([(2, 1)]) }
  expect aims(faces, shot, :together).map(aim => aim.stride) == [0, 60, 60, 30, 30, 30, 30]
  shot.set_mouth(4, :mm)
  expect aims(faces, shot, :mouth_first).map(aim => aim.pose.jaw) == [0, 58, 80, 40, 0, 0, 0]
}
