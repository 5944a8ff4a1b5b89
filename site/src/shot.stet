// What the animator asks for.
import json { Json }
import ./face { Face, Mouth }
import ./library { FaceId }

pub const fewest_frames = 3
pub const most_frames = 36
pub const tightest_limit = 20
pub const loosest_limit = 80
pub const limit_notch = 5

// The count includes the starting face and the ending face.
pub type FrameCount = Int where fewest_frames <= it <= most_frames

// A limit is always on a notch of the slider.
pub type StepLimit = Int where tightest_limit <= it <= loosest_limit and it % limit_notch == 0

// Frames are counted from 0 in the code, and from 1 on the page.
pub type Frame = Int where 0 <= it < most_frames

pub data Shot {
  start: FaceId,
  end: FaceId,
  frames: FrameCount,
  // The largest step that still reads as movement, and not as a pop.
  step_limit: StepLimit,
  // Making the shot shorter can leave one of these past its end. That blocks the shot, so that a
  // requirement is never dropped without the animator knowing.
  mouths: Map<Frame, Mouth> = Map(),
  // The faces that have to be on their frames. These too can be left on an end, or past it.
  pins: Map<Frame, FaceId> = Map(),
}

pub Shot is Json {
  is_saved = true
  version = 2

  // Rounding down never allows a step that she had ruled out.
  fn upgrade(take old: ShotV1) -> Shot {
    step_limit = old.step_limit - old.step_limit % limit_notch
    Shot { start: old.start, end: old.end, frames: old.frames, step_limit, mouths: old.mouths }
  }
}

// A saved shot whose limit may be between two notches.
data ShotV1 {
  start: FaceId,
  end: FaceId,
  frames: FrameCount,
  step_limit: Int where tightest_limit <= it <= loosest_limit,
  mouths: Map<Frame, Mouth> = Map(),
}

pub ShotV1 is Json

// Whether a library has every face that the shot names.
pub fn Shot.is_in(self, faces: [Face]) -> Bool {
  claim result
    == (@start < faces.size and @end < faces.size and every _, id in @pins { id < faces.size })

  @start < faces.size and @end < faces.size and @pins.all((_, id) => id < faces.size)
}

pub fn Shot.mouth_on(self, frame: Int) -> Mouth? {
  claim every other, mouth in @mouths { other != frame or result == mouth }
  claim (result is none) == every other, _ in @mouths { other != frame }

  @mouths.get(try Frame.of(frame))
}

// Requires a mouth shape on a frame, or with none leaves that frame free.
pub fn Shot.set_mouth(edit self, frame: Frame, mouth: Mouth?) {
  claim every other: Frame {
    @mouths.get(other) == if other == frame { mouth } else { (old @mouths).get(other) }
  }

  claim identical(self, Shot { ..old self, mouths: @mouths })

  if mouth is some(required) { @mouths[frame] = required } else { @mouths.swap_remove(frame) }
}

pub fn Shot.pin_on(self, frame: Int) -> FaceId? {
  claim every other, id in @pins { other != frame or result == id }
  claim (result is none) == every other, _ in @pins { other != frame }

  @pins.get(try Frame.of(frame))
}

// Pins a face on a frame, or with none unpins that frame.
pub fn Shot.set_pin(edit self, frame: Frame, id: FaceId?) {
  claim every other: Frame {
    @pins.get(other) == if other == frame { id } else { (old @pins).get(other) }
  }

  claim identical(self, Shot { ..old self, pins: @pins })

  if id is some(pinned) { @pins[frame] = pinned } else { @pins.swap_remove(frame) }
}

// Pins the faces that are shown on the in-between frames up to `last`. A blocked shot has frames
// that show none.
pub fn Shot.pin_up_to(edit self, last: Frame, shown: [FaceId?]) {
  claim every frame: Frame {
    @pins.get(frame)
      == if (old @pins).get(frame) is some(id) {
        some(id)
      } else if 0 < frame <= last and frame < @frames - 1 and frame < shown.size {
        shown[frame]
      } else {
        none
      }
  }

  claim identical(self, Shot { ..old self, pins: @pins })

  for frame, id in shown {
    if 0 < frame <= last and frame < @frames - 1 and not @pins.has(frame) { @set_pin(frame, id) }
  }
}

// The same shot made longer or shorter. Every required mouth and every pin stays on its frame.
pub fn Shot.with_frames(self, frames: FrameCount) -> Shot {
  claim result.frames == frames and result.mouths == @mouths and result.pins == @pins
  claim (result.start, result.end, result.step_limit) == (@start, @end, @step_limit)

  Shot { ..self, frames }
}

pub fn Shot.with_step_limit(self, step_limit: StepLimit) -> Shot {
  claim result.step_limit == step_limit and result.mouths == @mouths and result.pins == @pins
  claim (result.start, result.end, result.frames) == (@start, @end, @frames)

  Shot { ..self, step_limit }
}

// The same shot played backward. A mouth or a pin that's past the end stays where it is.
pub fn Shot.reversed(self) -> Shot {
  claim (result.start, result.end) == (@end, @start)
  claim (result.frames, result.step_limit) == (@frames, @step_limit)
  claim every frame in 0..@frames { result.mouth_on(frame) == @mouth_on(@frames - 1 - frame) }
  claim every frame in @frames..most_frames { result.mouth_on(frame) == @mouth_on(frame) }
  claim every frame in 0..@frames { result.pin_on(frame) == @pin_on(@frames - 1 - frame) }
  claim every frame in @frames..most_frames { result.pin_on(frame) == @pin_on(frame) }

  (mouths, pins) = (mirrored(@mouths, @frames), mirrored(@pins, @frames))
  Shot { ..self, start: @end, end: @start, mouths, pins }
}

fn mirrored<T: Copy>(by_frame: Map<Frame, T>, frames: FrameCount) -> Map<Frame, T> {
  claim every frame: Frame {
    identical(
      result.get(frame),
      by_frame.get(if frame < frames { frames - 1 - frame } else { frame }),
    )
  }

  var turned = Map<Frame, T>()
  for frame, value in by_frame {
    turned[if frame < frames { frames - 1 - frame } else { frame }] = value
  }

  turned
}
