// The pins divide a shot into stretches. With none, the whole shot is one.
import ./face { Face }
import ./library { FaceId }
import ./shot { Frame, FrameCount, Shot }

// It runs from the face `start` on the frame `from` to the face `end` on the frame `to`, and shares
// those frames with the stretches beside it.
pub data Stretch { from: Frame, to: Frame, start: FaceId, end: FaceId }

// Whether a stretch runs from an end or a pin to the next one.
pub spec fn is_stretch_of(stretch: Stretch, shot: Shot) -> Bool {
  is_cut(stretch, shot.pins, shot.start, shot.end, shot.frames)
}

spec fn is_cut(
  stretch: Stretch,
  pins: Map<Frame, FaceId>,
  first: FaceId,
  last: FaceId,
  frames: Int,
) -> Bool {
  stretch.from < stretch.to < frames
    and (if stretch.from == 0 {
      stretch.start == first
    } else {
      pins.get(stretch.from) == stretch.start
    })
    and (if stretch.to == frames - 1 {
      stretch.end == last
    } else {
      pins.get(stretch.to) == stretch.end
    })
    and every frame, _ in pins { frame <= stretch.from or frame >= stretch.to }
}

// Whether the stretches are in order, and have every step up to the one into this frame.
pub spec fn run_up_to(parts: [Stretch], frame: Int) -> Bool {
  (every part in parts { part.to <= frame })
    and (every later, part in parts {
      every earlier in 0..later { parts[earlier].to <= part.from }
    })
    and every inner in 1..frame + 1 {
      any part in parts { part.from < inner <= part.to }
    }
}

pub fn stretches(shot: Shot) -> List<Stretch> {
  claim never panics
  claim every stretch in result { is_stretch_of(stretch, shot) }
  claim every stretch: Stretch {
    if is_stretch_of(stretch, shot) { result.has(stretch) }
  }

  claim run_up_to(result, shot.frames - 1)
  claim every frame in 0..shot.frames {
    any stretch in result { stretch.from <= frame <= stretch.to }
  }

  cut_at(shot.pins, shot.start, shot.end, shot.frames)
}

// This isn't given the limit or the mouths, so they can't change the stretches.
fn cut_at(
  pins: Map<Frame, FaceId>,
  first: FaceId,
  last: FaceId,
  frames: FrameCount,
) -> List<Stretch> {
  claim never panics
  claim every stretch in result { is_cut(stretch, pins, first, last, frames) }
  claim every stretch: Stretch {
    if is_cut(stretch, pins, first, last, frames) { result.has(stretch) }
  }

  claim run_up_to(result, frames - 1)
  claim result.size > 0 and result[0].from == 0

  var found = List<Stretch>(), from: Frame = 0, start = first
  for to in 1..frames {
    invariant found.size <= from < to and run_up_to(found, from)
    invariant if from == 0 { start == first } else { found.size > 0 and found[0].from == 0 }
    invariant from == 0 or from == frames - 1 or pins.get(from) == start
    invariant every frame, _ in pins { frame <= from or frame >= to }
    invariant every stretch: Stretch {
      if is_cut(stretch, pins, first, last, frames) and stretch.to < to { found.has(stretch) }
    }

    end = if to == frames - 1 { last } else { pins.get(to) else continue }
    found.push(Stretch { from, to, start, end })
    (from, start) = (to, end)
  }

  found
}

// Whether a frame is one of the stretch's own in-betweens.
pub fn Stretch.surrounds(self, frame: Int) -> Bool { @from < frame < @to }

pub spec fn Stretch.is_in(self, faces: [Face]) -> Bool { @start < faces.size and @end < faces.size }
