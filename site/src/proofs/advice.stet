// What the advice has to offer a blocked shot, and why a search by halves finds it.
part of advice

// Whatever number of frames would do, that many or fewer are offered, at the shot's own limit.
pub spec fn offers_fewest_frames(
  changes: [Change],
  faces: [Face],
  stock: Stock,
  shot: Shot,
) -> Bool {
  every frames: FrameCount {
    if frames > shot.frames
        and has_sequence(faces, stock, Change.retime(frames, shot.step_limit).applied_to(shot)) {
      any change in changes {
        change is :retime(offered, limit)
          and shot.frames < offered <= frames
          and limit == shot.step_limit
      }
    }
  }
}

// Whatever notch would do, that one or a lower one is offered, at the shot's own length.
pub spec fn offers_lowest_limit(
  changes: [Change],
  faces: [Face],
  stock: Stock,
  shot: Shot,
) -> Bool {
  every notch: StepLimit {
    if notch > shot.step_limit
        and has_sequence(faces, stock, Change.retime(shot.frames, notch).applied_to(shot)) {
      any change in changes {
        change is :retime(frames, offered)
          and shot.step_limit < offered <= notch
          and frames == shot.frames
      }
    }
  }
}

// If more frames, larger steps or both would do, then some such change that works is offered.
pub spec fn offers_some_retiming(
  changes: [Change],
  faces: [Face],
  stock: Stock,
  shot: Shot,
) -> Bool {
  every frames: FrameCount {
    every notch: StepLimit {
      if frames >= shot.frames
          and notch >= shot.step_limit
          and (frames > shot.frames or notch > shot.step_limit)
          and has_sequence(faces, stock, Change.retime(frames, notch).applied_to(shot)) {
        any change in changes {
          change is :retime(_, _) and has_sequence(faces, stock, change.applied_to(shot))
        }
      }
    }
  }
}

// Whatever short move of a mouth or a pin would do, it's offered, or else one that's shorter, or as
// short and later.
pub spec fn offers_shortest_move(
  changes: [Change],
  wish: Wish,
  from: Frame,
  faces: [Face],
  stock: Stock,
  shot: Shot,
) -> Bool {
  every to: Frame {
    if is_short(from, to, shot)
        and is_clear(from, to, shot)
        and has_sequence(faces, stock, wish.moved(from, to).applied_to(shot)) {
      any offered: Frame {
        changes.has(wish.moved(from, offered))
          and ((offered - from).abs() < (to - from).abs()
            or offered == to
            or (to < from and offered - from == from - to))
      }
    }
  }
}

pub spec fn offers_drop(
  changes: [Change],
  faces: [Face],
  stock: Stock,
  shot: Shot,
  blocked_frame: Int,
) -> Bool {
  every frame, mouth in shot.mouths {
    drop = Change.drop_mouth(frame, mouth)
    if is_blamed(frame, shot.mouths, blocked_frame)
        and has_sequence(faces, stock, drop.applied_to(shot)) {
      changes.has(drop)
    }
  }
}

// Whether the mouth or the pin on this frame is the last one up to the blocked frame.
pub spec fn is_blamed<T>(frame: Int, wishes: Map<Frame, T>, blocked_frame: Int) -> Bool {
  frame <= blocked_frame and every other, _ in wishes { other <= frame or other > blocked_frame }
}

pub spec fn is_short_if_a_move(change: Change, shot: Shot) -> Bool {
  if change is :move_mouth(from, to, _) | :move_pin(from, to, _) { is_short(from, to, shot) }
}

// A mouth or a pin moves by one to three frames, and never onto an end.
pub spec fn is_short(from: Int, to: Int, shot: Shot) -> Bool {
  1 <= (to - from).abs() <= 3 and 0 < to < shot.frames - 1
}

spec fn has_no_more_room(tight: Change, roomy: Change) -> Bool {
  tight is :retime(fewer, tighter)
    and roomy is :retime(more, looser)
    and fewer <= more
    and tighter <= looser
}

// Any sequence will do for a longer shot, if its ending face is held.
proof fn more_room_never_hurts(
  faces: [Face],
  stock: Stock,
  shot: Shot,
  tight: Change,
  roomy: Change,
) {
  require has_no_more_room(tight, roomy) and has_sequence(faces, stock, tight.applied_to(shot))
  claim has_sequence(faces, stock, roomy.applied_to(shot))

  (before, after) = (tight.applied_to(shot), roomy.applied_to(shot))
  prove every ids: List<Int> {
    if keeps_rules(faces, stock, before, ids) {
      keeps_rules(
        faces,
        stock,
        after,
        List.filled_by(after.frames, frame => ids[min(frame, ids.size - 1)]),
      )
    }
  }
}
