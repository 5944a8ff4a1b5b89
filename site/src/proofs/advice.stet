// What the advice has to offer a blocked shot, and why a search by halves finds it.
part of advice

// Whatever number of frames would do, that many or fewer are offered, at the shot's own limit.
pub spec fn offers_fewest_frames(
  changes: [Change],
  faces: [Face],
  stock: Stock,
  shot: Shot,
) -> Bool {
  every frames: FrameCount {
    if frames > shot.frames
        and is_way_out(Change.more_room(frames, shot.step_limit), faces, stock, shot) {
      any change in changes {
        change is :more_room(offered, limit)
          and shot.frames < offered <= frames
          and limit == shot.step_limit
      }
    }
  }
}

// Whatever notch would do, that one or a lower one is offered, at the shot's own length.
pub spec fn offers_lowest_limit(
  changes: [Change],
  faces: [Face],
  stock: Stock,
  shot: Shot,
) -> Bool {
  every notch: StepLimit {
    if notch > shot.step_limit
        and is_way_out(Change.more_room(shot.frames, notch), faces, stock, shot) {
      any change in changes {
        change is :more_room(frames, offered)
          and shot.step_limit < offered <= notch
          and frames == shot.frames
      }
    }
  }
}

// If more frames, larger steps or both would do, then some such change that works is offered.
pub spec fn offers_some_room(changes: [Change], faces: [Face], stock: Stock, shot: Shot) -> Bool {
  every frames: FrameCount {
    every notch: StepLimit {
      if frames >= shot.frames
          and notch >= shot.step_limit
          and (frames > shot.frames or notch > shot.step_limit)
          and is_way_out(Change.more_room(frames, notch), faces, stock, shot) {
        any change in changes {
          change is :more_room(_, _) and is_way_out(change, faces, stock, shot)
        }
      }
    }
  }
}

spec fn offers_room(changes: [Change], faces: [Face], stock: Stock, shot: Shot) -> Bool {
  offers_fewest_frames(changes, faces, stock, shot)
    and offers_lowest_limit(changes, faces, stock, shot)
    and offers_some_room(changes, faces, stock, shot)
}

pub spec fn offers_moves(
  changes: [Change],
  faces: [Face],
  stock: Stock,
  shot: Shot,
  blocked_frame: Int,
) -> Bool {
  (every from, mouth in shot.mouths {
    if is_blamed(from, shot.mouths, blocked_frame) {
      offers_shortest_move(changes, :mouth(mouth), from, faces, stock, shot)
    }
  })
    and every from, id in shot.pins {
      if is_blamed(from, shot.pins, blocked_frame) {
        offers_shortest_move(changes, :pin(id), from, faces, stock, shot)
      }
    }
}

// Whatever short move of a mouth or a pin would do, it's offered, or else a nearer one is.
pub spec fn offers_shortest_move(
  changes: [Change],
  wish: Wish,
  from: Frame,
  faces: [Face],
  stock: Stock,
  shot: Shot,
) -> Bool {
  every to: Frame {
    if is_good_move(wish, from, to, faces, stock, shot) {
      any change in changes {
        change is :move_mouth(_, offered, _) | :move_pin(_, offered, _)
          and change == wish.moved(from, offered)
          and is_as_near(offered, to, from)
      }
    }
  }
}

pub spec fn is_good_move(
  wish: Wish,
  from: Frame,
  to: Frame,
  faces: [Face],
  stock: Stock,
  shot: Shot,
) -> Bool {
  is_short(from, to, shot)
    and is_clear(from, to, shot)
    and is_way_out(wish.moved(from, to), faces, stock, shot)
}

// Of two frames that are as far away, the later counts as nearer.
pub spec fn is_as_near(frame: Int, other: Int, from: Int) -> Bool {
  (frame - from).abs() < (other - from).abs()
    or ((frame - from).abs() == (other - from).abs() and frame >= other)
}

// If the blamed pin is out or mismatched, and any lookalike of it would do, one is offered.
pub spec fn offers_lookalike(
  changes: [Change],
  faces: [Face],
  stock: Stock,
  shot: Shot,
  blocked_frame: Int,
) -> Bool {
  shot.is_in(faces) and every frame, id in shot.pins {
    if is_blamed(frame, shot.pins, blocked_frame)
        and not suits(id, faces, stock, shot)
        and has_lookalike(:pinned(frame), id, faces, stock, shot) {
      any change in changes {
        change is :repin(at, _) and at == frame and is_way_out(change, faces, stock, shot)
      }
    }
  }
}

// Whether a face is neither out, nor mismatched with an end or a pin.
pub spec fn suits(id: Int, faces: [Face], stock: Stock, shot: Shot) -> Bool {
  not stock.is_out(id)
    and not stock.clashes(faces[id].batch, faces[shot.start].batch)
    and rules.suits_what_must_come(faces, stock, shot, id)
}

pub spec fn spares_other_pins(change: Change, shot: Shot, blocked_frame: Int) -> Bool {
  if change is :move_pin(frame, _, _) | :repin(frame, _) | :unpin(frame) {
    is_blamed(frame, shot.pins, blocked_frame)
  }
}

// Whether unpinning a frame gives a sequence, and no pin that's nearer to the blocked frame would.
pub spec fn is_nearest_to_unpin(
  frame: Frame,
  faces: [Face],
  stock: Stock,
  shot: Shot,
  blocked_frame: Int,
) -> Bool {
  shot.pins.has(frame)
    and is_way_out(Change.unpin(frame), faces, stock, shot)
    and every other, _ in shot.pins {
      if is_way_out(Change.unpin(other), faces, stock, shot) {
        is_as_near(frame, other, blocked_frame)
      }
    }
}

// If some of the pins block a shot by themselves, it's still blocked once any other is unpinned.
proof fn other_pins_are_innocent(
  blocking: Map<Frame, FaceId>,
  faces: [Face],
  stock: Stock,
  shot: Shot,
) {
  require every frame, id in blocking { shot.pins.get(frame) == id }
  require not has_sequence(faces, stock, Shot { ..shot, pins: blocking })
  claim every frame: Frame {
    blocking.has(frame) or not is_way_out(Change.unpin(frame), faces, stock, shot)
  } by {
    if not blocking.has(frame) and Change.unpin(frame).applied_to(shot) returns changed {
      prove every other, id in blocking { changed.pins.get(other) == id }
      prove every ids: List<Int> {
        if keeps_rules(faces, stock, changed, ids) {
          keeps_rules(faces, stock, Shot { ..shot, pins: blocking }, ids)
        }
      }
    }
  }
}

spec fn is_fair(change: Change, shot: Shot, blocked_frame: Int) -> Bool {
  spares_the_rest(change, shot)
    and is_short_if_a_move(change, shot)
    and spares_other_pins(change, shot, blocked_frame)
}

// Whether a library has any face that a change names.
spec fn names_only(faces: [Face], change: Change) -> Bool {
  if change is :start_on(id) | :end_on(id) | :move_pin(_, _, id) | :repin(_, id) { id < faces.size }
}

spec fn puts_a_face_in(place: Place, change: Change) -> Bool {
  match place {
    :starting => change is :start_on(_)
    :ending => change is :end_on(_)
    :pinned(frame) => change is :repin(at, _) and at == frame
  }
}

// Whether a face is one of the ends or the pins.
spec fn is_hers(id: Int, shot: Shot) -> Bool {
  id == shot.start or id == shot.end or any _, pinned in shot.pins { pinned == id }
}

proof fn her_faces_suit(id: Int, faces: [Face], stock: Stock, shot: Shot) {
  require is_hers(id, shot)
  claim if has_sequence(faces, stock, shot) { shot.is_in(faces) and suits(id, faces, stock, shot) }
}

// Whether a change leaves the shot all of its ends and pins, perhaps on other frames.
spec fn keeps_her_faces(change: Change, shot: Shot) -> Bool {
  change is :more_room(_, _) | :move_mouth(_, _, _) | :drop_mouth(_, _)
    or (change is :move_pin(from, to, _) and from != to and spares_the_rest(change, shot))
}

proof fn an_unsuitable_face_stays(
  id: Int,
  change: Change,
  faces: [Face],
  stock: Stock,
  shot: Shot,
) {
  require shot.is_in(faces) and is_hers(id, shot) and not suits(id, faces, stock, shot)
  require keeps_her_faces(change, shot)
  claim not is_way_out(change, faces, stock, shot)

  if change.applied_to(shot) returns changed {
    prove every frame, pinned in shot.pins {
      changed.pins.get(if change is :move_pin(from, to, _) and from == frame { to } else { frame })
        == pinned
    }

    prove every _, pinned in shot.pins {
      any _, other in changed.pins { other == pinned }
    }

    her_faces_suit(id, faces, stock, changed)
  }
}

proof fn only_another_face_helps(blocked: Blockage, faces: [Face], stock: Stock, shot: Shot) {
  require shot.is_in(faces)
  claim if blocked is :face_out(_, _, _) | :ends_clash | :bad_pin(_, _, :out(_) | :clash(_, _))
      and blockage.is_true_of(blocked, faces, stock, shot) {
    every change: Change {
      if keeps_her_faces(change, shot) { not is_way_out(change, faces, stock, shot) }
    }
  } by {
    id = if blocked is :face_out(_, out, _) {
      out
    } else if blocked is :bad_pin(_, pinned, _) {
      Int(pinned)
    } else {
      Int(shot.start)
    }

    prove every change: Change {
      if keeps_her_faces(change, shot) { not is_way_out(change, faces, stock, shot) }
    } by {
      an_unsuitable_face_stays(id, change, faces, stock, shot)
    }
  }
}

proof fn no_drop_helps(blocked: Blockage, faces: [Face], stock: Stock, shot: Shot) {
  require shot.is_in(faces)
  claim if blocked is :face_out(_, _, _) | :ends_clash | :bad_pin(_, _, _)
      and blocked is not :bad_pin(_, _, :lacks(_))
      and blockage.is_true_of(blocked, faces, stock, shot) {
    every frame, mouth in shot.mouths {
      not is_way_out(Change.drop_mouth(frame, mouth), faces, stock, shot)
    }
  }

  only_another_face_helps(blocked, faces, stock, shot)
}

pub spec fn offers_drop(
  changes: [Change],
  faces: [Face],
  stock: Stock,
  shot: Shot,
  blocked_frame: Int,
) -> Bool {
  every frame, mouth in shot.mouths {
    drop = Change.drop_mouth(frame, mouth)
    if is_blamed(frame, shot.mouths, blocked_frame) and is_way_out(drop, faces, stock, shot) {
      changes.has(drop)
    }
  }
}

// Whether the mouth or the pin on this frame is the last one up to the blocked frame.
pub spec fn is_blamed<T>(frame: Int, wishes: Map<Frame, T>, blocked_frame: Int) -> Bool {
  frame <= blocked_frame and every other, _ in wishes { other <= frame or other > blocked_frame }
}

pub spec fn is_short_if_a_move(change: Change, shot: Shot) -> Bool {
  if change is :move_mouth(from, to, _) | :move_pin(from, to, _) { is_short(from, to, shot) }
}

// A mouth or a pin moves by one to three frames, and never onto an end.
pub spec fn is_short(from: Int, to: Int, shot: Shot) -> Bool {
  1 <= (to - from).abs() <= 3 and 0 < to < shot.frames - 1
}

spec fn has_no_more_room(tight: Change, roomy: Change) -> Bool {
  tight is :more_room(fewer, tighter)
    and roomy is :more_room(more, looser)
    and fewer <= more
    and tighter <= looser
}

// Any sequence will do for a longer shot, if its ending face is held.
proof fn more_room_never_hurts(
  faces: [Face],
  stock: Stock,
  shot: Shot,
  tight: Change,
  roomy: Change,
) {
  require has_no_more_room(tight, roomy) and is_way_out(tight, faces, stock, shot)
  claim is_way_out(roomy, faces, stock, shot)

  (before, after) = (tight.applied_to(shot), roomy.applied_to(shot))
  prove identical(before.pins, after.pins) and identical(before.mouths, after.mouths)
  prove every ids: List<Int> {
    if keeps_rules(faces, stock, before, ids) {
      keeps_rules(
        faces,
        stock,
        after,
        List.filled_by(after.frames, frame => ids[min(frame, ids.size - 1)]),
      )
    }
  }
}
