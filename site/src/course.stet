// A face is on course if it's on the way from its stretch's first face to its last, by way of
// the mouths that are required between them.
import ./face { Face, Mouth, clearest }
import ./rules
import ./shot { Shot }
import ./stretch { Stretch, stretches }

// The library is coarse, so a measurement may be this far outside the values that are called for.
const leeway = 10

// The stretches in which a sequence goes out of its way.
pub fn left_in(faces: [Face], shot: Shot, ids: [Int]) -> List<Stretch> {
  require shot.is_in(faces) and ids.size == shot.frames
  proved require every id in ids { 0 <= id < faces.size }
  claim never panics
  claim are_left_in(result, faces, shot, ids)

  stretches(shot).filter(stretch => {
    ids[stretch.from..=stretch.to].any(id => not includes(faces, shot, stretch, id))
  })
}

// Whether these are just the stretches that are off course.
pub spec fn are_left_in(left: [Stretch], faces: [Face], shot: Shot, ids: [Int]) -> Bool {
  (every stretch in left {
    stretches(shot).has(stretch) and not rules.keeps_course(faces, shot, stretch, ids)
  })
    and every stretch in stretches(shot) {
      left.has(stretch) or rules.keeps_course(faces, shot, stretch, ids)
    }
}

pub fn includes(faces: [Face], shot: Shot, stretch: Stretch, id: Int) -> Bool {
  claim result == rules.is_in_course(faces, shot, stretch, id)

  (pose, start, end) = (faces[id].pose, faces[stretch.start].pose, faces[stretch.end].pose)
  is_between(pose.lip_curl, start.lip_curl, end.lip_curl)
    and is_between(pose.brow_lift, start.brow_lift, end.brow_lift)
    and is_between(pose.brow_tilt, start.brow_tilt, end.brow_tilt)
    and is_in_span(pose.jaw, start.jaw, end.jaw, shot, stretch, mouth => clearest(mouth).0)
    and is_in_span(
      pose.lip_width,
      start.lip_width,
      end.lip_width,
      shot,
      stretch,
      mouth => clearest(mouth).1,
    )
}

fn is_between(value: Int, start: Int, end: Int) -> Bool {
  min(start, end) - leeway <= value <= max(start, end) + leeway
}

// Each mouth between the stretch's two faces widens their span as far as its own value.
fn is_in_span(
  value: Int,
  start: Int,
  end: Int,
  shot: Shot,
  stretch: Stretch,
  value_of: fn(Mouth) -> Int,
) -> Bool {
  is_between(value, start, end) or shot.mouths.any((frame, mouth) => {
    stretch.surrounds(frame) and is_between(value, start, value_of(mouth))
  })
}
