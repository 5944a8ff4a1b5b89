// The ideal movement for a shot, as if any face at all could be printed. The search stays as near
// to it as the library allows. A guide only ranks sequences, so it can't make one break a rule.
import json { Json }
import ./face { Face, Pose, clearest, step }
import ./route { Length }
import ./shot { Shot }
import ./stretch { Stretch, stretches }

const finest_stride = 16

pub table Style | label: Str     | brow_lead: F64 {
  together      | "All together" | 0.0
  brows_first   | "Brows first"  | 0.9
  mouth_first   | "Mouth first"  | -0.9
}

Style is Json

pub data Aim {
  pose: Pose,
  // The size that the step into this frame has when the steps are even.
  stride: Length,
}

// An aim for each frame of the shot. Each stretch moves as a shot of its own would.
pub fn aims(faces: [Face], shot: Shot, style: Style) -> List<Aim> {
  require shot.is_in(faces)
  claim never panics
  claim result.size == shot.frames

  // Every style takes its strides from the plain one, so that all of them have even steps.
  (plain, styled) = (poses(faces, shot, 0.0), poses(faces, shot, style.brow_lead))
  List.filled_by(shot.frames, frame => Aim {
    pose: styled[frame],
    stride: stride(plain[max(frame - 1, 0)], plain[frame]),
  })
}

fn poses(faces: [Face], shot: Shot, brow_lead: F64) -> List<Pose> {
  require shot.is_in(faces)
  claim never panics
  claim result.size == shot.frames

  parts = stretches(shot)
  List.filled_by(shot.frames, frame => {
    stretch =
      parts.first_where(it => it.from <= frame <= it.to) else panic("every frame has a stretch")
    pose_on(frame, faces, shot, stretch, brow_lead)
  })
}

// Few faces are closer together than `finest_stride`. To keep up a finer one, a sequence would have
// to dither to and fro, which looks worse than holding a face.
fn stride(from: Pose, to: Pose) -> Int {
  size = step(from, to)
  if size < finest_stride { 0 } else { size }
}

fn pose_on(frame: Int, faces: [Face], shot: Shot, stretch: Stretch, brow_lead: F64) -> Pose {
  (start, end) = (faces[stretch.start].pose, faces[stretch.end].pose)
  progress = F64(frame - stretch.from) / F64(stretch.to - stretch.from)
  (before, after) = keys_around(frame, shot, stretch, start, end)
  talking = F64(frame - before.frame) / F64(after.frame - before.frame)

  // A required mouth has to arrive on its frame, so it can't be made early or late.
  is_talking = shot.mouths.any((other, _) => stretch.from <= other <= stretch.to)
  mouth_lead = if is_talking { 0.0 } else { -brow_lead }
  Pose {
    jaw: blend(before.jaw, after.jaw, talking, mouth_lead),
    lip_width: blend(before.lip_width, after.lip_width, talking, mouth_lead),
    lip_curl: blend(start.lip_curl, end.lip_curl, progress, -brow_lead),
    brow_lift: blend(start.brow_lift, end.brow_lift, progress, brow_lead),
    brow_tilt: blend(start.brow_tilt, end.brow_tilt, progress, brow_lead),
  }
}

// With a positive lead, most of the change comes early, and with a negative one it comes late.
fn blend(from: Int, to: Int, progress: F64, lead: F64) -> Int {
  eased = progress + lead * progress * (1.0 - progress)
  (F64(from) + F64(to - from) * eased).round().to_int_clamped(min(from, to), max(from, to))
}

// A frame on which the mouth is settled.
data MouthKey { frame: Int, jaw: Int, lip_width: Int }

fn keys_around(
  frame: Int,
  shot: Shot,
  stretch: Stretch,
  start: Pose,
  end: Pose,
) -> (MouthKey, MouthKey) {
  var before = MouthKey { frame: stretch.from, jaw: start.jaw, lip_width: start.lip_width }
  for inner in stretch.from + 1..stretch.to {
    (jaw, lip_width) = clearest(shot.mouth_on(inner) else continue)
    key = MouthKey { frame: inner, jaw, lip_width }
    if inner >= frame { return (before, key) }
    before = key
  }

  (before, MouthKey { frame: stretch.to, jaw: end.jaw, lip_width: end.lip_width })
}
