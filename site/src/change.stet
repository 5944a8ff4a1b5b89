// A change to a shot that the advice can offer.
import ./face { Mouth }
import ./library { FaceId }
import ./shot { Frame, FrameCount, Shot, StepLimit }

pub type Change =
  // More frames, larger steps or both. As with the sliders, each pin and mouth stays on its frame.
  | more_room(frames: FrameCount, step_limit: StepLimit)
  | move_mouth(from: Frame, to: Frame, mouth: Mouth)
  | drop_mouth(frame: Frame, mouth: Mouth)
  | start_on(FaceId)
  | end_on(FaceId)
  | move_pin(from: Frame, to: Frame, id: FaceId)
  | repin(frame: Frame, id: FaceId)
  | unpin(frame: Frame)

pub fn Change.applied_to(self, shot: Shot) -> Shot {
  // A change does what its button says, and leaves the rest of the shot alone.
  claim result.start == if self is :start_on(id) { id } else { shot.start }
  claim result.end == if self is :end_on(id) { id } else { shot.end }
  claim if self is :more_room(frames, step_limit) {
    result.frames == frames and result.step_limit == step_limit
  } else {
    result.frames == shot.frames and result.step_limit == shot.step_limit
  }

  claim every frame: Frame {
    result.mouths.get(frame) == match self {
      :move_mouth(_, to, mouth) if to == frame => some(mouth)
      :move_mouth(from, _, _) | :drop_mouth(from, _) if from == frame => none
      else => shot.mouths.get(frame)
    }
  }

  claim every frame: Frame {
    result.pins.get(frame) == match self {
      :move_pin(_, to, id) | :repin(to, id) if to == frame => some(id)
      :move_pin(from, _, _) | :unpin(from) if from == frame => none
      else => shot.pins.get(frame)
    }
  }

  var changed = shot
  match self {
    :more_room(frames, step_limit) => (changed.frames, changed.step_limit) = (frames, step_limit)
    :move_mouth(from, to, mouth) => {
      changed.set_mouth(from, none)
      changed.set_mouth(to, mouth)
    }
    :drop_mouth(frame, _) => changed.set_mouth(frame, none)
    :start_on(id) => changed.start = id
    :end_on(id) => changed.end = id
    :move_pin(from, to, id) => {
      changed.set_pin(from, none)
      changed.set_pin(to, id)
    }
    :repin(frame, id) => changed.set_pin(frame, id)
    :unpin(frame) => changed.set_pin(frame, none)
  }

  changed
}
