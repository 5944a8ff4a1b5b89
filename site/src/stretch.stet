// The pins divide a shot into stretches. With none, the whole shot is one.
import ./library { FaceId }
import ./shot { Frame, FrameCount, Shot }

// It runs from the face `start` on the frame `from` to the face `end` on the frame `to`, and shares
// those frames with the stretches beside it.
pub data Stretch { from: Frame, to: Frame, start: FaceId, end: FaceId }

// Whether a stretch runs from an end or a pin to the next one.
pub spec fn is_stretch_of(stretch: Stretch, shot: Shot) -> Bool {
  stretch.from < stretch.to < shot.frames
    and (if stretch.from == 0 {
      stretch.start == shot.start
    } else {
      shot.pins.get(stretch.from) == stretch.start
    })
    and (if stretch.to == shot.frames - 1 {
      stretch.end == shot.end
    } else {
      shot.pins.get(stretch.to) == stretch.end
    })
    and every frame, _ in shot.pins { frame <= stretch.from or frame >= stretch.to }
}

// Whether each stretch begins where the last one ended, from the first frame to this one.
pub spec fn run_up_to(parts: [Stretch], frame: Int) -> Bool {
  (if parts.is_empty() {
    frame == 0
  } else {
    parts[0].from == 0 and parts[parts.size - 1].to == frame
  })
    and (every at in 1..parts.size { parts[at].from == parts[at - 1].to })
    and parts.size <= frame
    and every inner in 1..frame + 1 {
      any part in parts { part.from < inner <= part.to }
    }
}

pub fn stretches(shot: Shot) -> List<Stretch> {
  claim never panics
  claim every stretch in result { is_stretch_of(stretch, shot) }
  claim every stretch: Stretch {
    if is_stretch_of(stretch, shot) { result.has(stretch) }
  }

  claim run_up_to(result, shot.frames - 1)

  cut_at(shot.pins, shot.start, shot.end, shot.frames)
}

fn cut_at(
  pins: Map<Frame, FaceId>,
  first: FaceId,
  last: FaceId,
  frames: FrameCount,
) -> List<Stretch> {
  var found = List<Stretch>(), from: Frame = 0, start = first
  for to in 1..frames {
    end = if to == frames - 1 { last } else { pins.get(to) else continue }
    found.push(Stretch { from, to, start, end })
    (from, start) = (to, end)
  }

  found
}

// Whether a frame is one of the stretch's own in-betweens.
pub fn Stretch.surrounds(self, frame: Int) -> Bool { @from < frame < @to }
