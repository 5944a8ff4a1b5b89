// A face is on course if it's on the way from the shot's starting face to its ending face.
import ./face { Face }
import ./rules
import ./shot { Shot }

// The library is coarse, so a measurement may be this far outside the two ends' values.
const leeway = 10

pub fn includes(faces: [Face], shot: Shot, id: Int) -> Bool {
  claim result == rules.is_on_course(faces, shot, [id])

  (pose, start, end) = (faces[id].pose, faces[shot.start].pose, faces[shot.end].pose)
  is_talking = not shot.mouths.is_empty()
  (is_talking or is_between(pose.jaw, start.jaw, end.jaw))
    and (is_talking or is_between(pose.lip_width, start.lip_width, end.lip_width))
    and is_between(pose.lip_curl, start.lip_curl, end.lip_curl)
    and is_between(pose.brow_lift, start.brow_lift, end.brow_lift)
    and is_between(pose.brow_tilt, start.brow_tilt, end.brow_tilt)
}

fn is_between(value: Int, start: Int, end: Int) -> Bool {
  min(start, end) - leeway <= value <= max(start, end) + leeway
}
