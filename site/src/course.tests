// Lengths are in tenths of a millimetre.
import ./expressions { Expression }
import ./face { Mouth, Pose }
import ./library
import ./measuring { sizes_between }
import ./puzzles { face_with, stays_on_course }
import ./samples { between, found_for }
import ./shot { Frame, FrameCount }

fn poses_in(found: [List<Face>]) -> List<Pose> {
  found.flat_map(faces => faces.map(face => face.pose))
}

// A face whose measurements are all `size`, but for one that's `odd_size`.
fn face_sized(id: Int, size: Int, odd: Int, odd_size: Int) -> Face {
  var sizes = [size; 5]
  sizes[odd] = odd_size
  [jaw, lip_width, lip_curl, brow_lift, brow_tilt] = sizes
  Face { id, pose: Pose { jaw, lip_width, lip_curl, brow_lift, brow_tilt }, batch: :peach }
}

test "each measurement may be 1.0 mm outside the ends, whatever mouth is on an end or past it" {
  (measurement, mouth_frame) = (each(0..5), each(none, some(0), some(4), some(5)))
  (start, end) = each((0, 1), (1, 0))
  (size, is_inside) = each((9, false), (10, true), (35, true), (60, true), (61, false))
  faces = [face_sized(0, 20, 0, 20), face_sized(1, 50, 0, 50), face_sized(2, 35, measurement, size)]
  var shot = Shot { start, end, frames: 5, step_limit: 40 }
  if mouth_frame is some(frame) { shot.set_mouth(frame, :ah) }
  expect includes(faces, shot, stretches(shot)[0], 2) == is_inside
}

test "in-between mouths stretch the jaw's and the lip width's spans to their own, and no others" {
  (measurement, least, greatest) =
    each((0, 0, 72), (1, 20, 195), (2, 20, 50), (3, 20, 50), (4, 20, 50))
  (size, is_inside) =
    each((least - 11, false), (least - 10, true), (greatest + 10, true), (greatest + 11, false))
  faces = [face_sized(0, 20, 0, 20), face_sized(1, 50, 0, 50), face_sized(2, 35, measurement, size)]
  mouths = Map<Frame, Mouth>.of_pairs([(1, Mouth.ah), (3, Mouth.mm)])
  shot = Shot { start: 0, end: 1, frames: 5, step_limit: 40, mouths }
  expect includes(faces, shot, stretches(shot)[0], 2) == is_inside
}

test "whatever mouths are required, just the faces that they call for are on course" (
  start: Expression,
  end: Expression,
  frames: FrameCount,
  mouths: [(Frame, Mouth?); 3],
) {
  var shot = between(start, end, frames, 40)
  for (frame, mouth) in mouths { shot.set_mouth(frame, mouth) }
  for face in library.faces {
    var ids = List.filled(frames, Int(shot.end))
    (ids[0], ids[1]) = (shot.start, face.id)
    expect includes(library.faces, shot, stretches(shot)[0], face.id)
      == stays_on_course(library.faces, shot, ids)
  }
}

test "a stretch's course comes from its own two faces, and the mouths strictly between them" {
  faces = [face_with(0, 0), face_with(1, 20), face_with(2, 50), face_with(3, 70)]
  var shot = Shot { start: 0, end: 3, frames: 6, step_limit: 80, pins: Map.of_pairs([(3, 1)]) }
  (ids, first) = ([0, 2, 1, 1, 2, 3], stretches(shot)[0])
  expect left_in(faces, shot, ids) == [first]
  (frame, is_widened) = each((0, false), (2, true), (3, false), (4, false))
  shot.set_mouth(frame, :ah)
  expect left_in(faces, shot, ids) == if is_widened { [] } else { [first] }
}

test "from Astonished to Curious, the lips stay pursed and the brows stay raised" {
  found = found_for(between(:astonished, :curious, 16, each(30, 40, 80)))
  expect poses_in(found).all(pose => 134 <= pose.lip_width <= 154 and 12 <= pose.brow_lift <= 39)
  expect found[0] == found_for(between(:astonished, :curious, 16, 30))[0]
  expect sizes_between(found[0]).all(size => size <= 30)
}

test "from Glum to Worried, a larger step is taken to keep the lips from widening" {
  found = found_for(between(:glum, :worried, 12, 40))
  expect poses_in(found).all(pose => 167 <= pose.lip_width <= 207 and pose.jaw <= 29)
  expect sizes_between(found[0]).all(size => size <= 35)
}

test "a required mouth may widen the lips, while the curl and the brows stay on course" {
  var shot = between(:astonished, :curious, 16, 40)
  shot.set_mouth(7, :ee)
  found = found_for(shot)
  expect found.all(faces => faces[7].pose.mouth() == :ee)
  for pose in poses_in(found) {
    expect -3 <= pose.lip_curl <= 17 and 12 <= pose.brow_lift <= 39 and -6 <= pose.brow_tilt <= 15
  }

  expect sizes_between(found[0]).all(size => size <= 30)
}

test "where no sequence is on course, the shot still gets its smallest steps" {
  found = found_for(each(between(:astonished, :curious, 16, 25), between(:glum, :worried, 12, 30)))
  expect sizes_between(found[0]).all(size => size <= 25)
}

test "Astonished to Curious is blocked at 2.0 mm" {
  expect found_for(between(:astonished, :curious, 16, 20)).is_empty()
}

test "from Worried to Glum, an FF doesn't let Wren grin" {
  var shot = between(:worried, :glum, 16, 40)
  frame = each(1, 0)
  shot.set_mouth(frame, :ff)
  found = found_for(shot)
  expect found.all(faces => faces[frame].pose.mouth() == :ff)
  expect poses_in(found).all(pose => pose.jaw <= 29 and 167 <= pose.lip_width <= 207)
  expect sizes_between(found[0]).all(size => size <= 35)
}

test "from Furious to Curious, an OH doesn't let the jaw drop past both it and the ends" {
  var shot = between(:furious, :curious, 13, 60)
  shot.set_mouth(1, :oh)
  found = found_for(shot)
  expect not found.is_empty() and poses_in(found).all(pose => 5 <= pose.jaw <= 79)
}
