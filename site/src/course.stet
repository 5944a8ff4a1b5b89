// A face is on course if it's on the way from the shot's starting face to its ending face, by way
// of its required mouths.
import ./face { Face, Mouth, clearest }
import ./rules
import ./shot { Shot }

// The library is coarse, so a measurement may be this far outside the values that are called for.
const leeway = 10

pub fn includes(faces: [Face], shot: Shot, id: Int) -> Bool {
  claim result == rules.is_on_course(faces, shot, [id])

  (pose, start, end) = (faces[id].pose, faces[shot.start].pose, faces[shot.end].pose)
  is_between(pose.lip_curl, start.lip_curl, end.lip_curl)
    and is_between(pose.brow_lift, start.brow_lift, end.brow_lift)
    and is_between(pose.brow_tilt, start.brow_tilt, end.brow_tilt)
    and is_in_span(pose.jaw, start.jaw, end.jaw, shot, mouth => clearest(mouth).0)
    and is_in_span(pose.lip_width, start.lip_width, end.lip_width, shot, mouth => clearest(mouth).1)
}

fn is_between(value: Int, start: Int, end: Int) -> Bool {
  min(start, end) - leeway <= value <= max(start, end) + leeway
}

// Each mouth on an in-between frame stretches the ends' span as far as its own value.
fn is_in_span(value: Int, start: Int, end: Int, shot: Shot, value_of: fn(Mouth) -> Int) -> Bool {
  is_between(value, start, end) or shot.mouths.any((frame, mouth) => {
    0 < frame < shot.frames - 1 and is_between(value, start, value_of(mouth))
  })
}
