// Every spec function that the advice is proved against. They're never built into the page.
part of advice

// --- Any change

pub spec fn is_way_out(change: Change, faces: [Face], stock: Stock, shot: Shot) -> Bool {
  opaque
  change.applied_to(shot) returns _ and has_sequence(faces, stock, change.applied_to(shot))
}

pub spec fn has_sequence(faces: [Face], stock: Stock, shot: Shot) -> Bool {
  opaque
  any ids: List<Int> { keeps_rules(faces, stock, shot, ids) }
}

// Whether the mouth or the pin on this frame is the last one up to the blocked frame.
pub spec fn is_blamed<T>(frame: Int, wishes: Map<Frame, T>, blocked_frame: Int) -> Bool {
  frame <= blocked_frame and every other, _ in wishes { other <= frame or other > blocked_frame }
}

spec fn is_fair(change: Change, shot: Shot, blocked_frame: Int) -> Bool {
  spares_the_rest(change, shot)
    and is_short_if_a_move(change, shot)
    and spares_other_pins(change, shot, blocked_frame)
}

// A mouth or a pin that's changed is the one that's named, and it doesn't land on or cross another.
pub spec fn spares_the_rest(change: Change, shot: Shot) -> Bool {
  match change {
    :drop_mouth(frame, mouth) => shot.mouths.get(frame) == mouth
    :move_mouth(from, to, mouth) => shot.mouths.get(from) == mouth and is_clear(from, to, shot)
    :move_pin(from, to, id) => shot.pins.get(from) == id and is_clear(from, to, shot)
    :repin(frame, _) | :unpin(frame) => shot.pins.has(frame)
    else => true
  }
}

pub spec fn spares_other_pins(change: Change, shot: Shot, blocked_frame: Int) -> Bool {
  if change is :move_pin(frame, _, _) | :repin(frame, _) | :unpin(frame) {
    is_blamed(frame, shot.pins, blocked_frame)
  }
}

// Whether a library has any face that a change names.
spec fn names_only(faces: [Face], change: Change) -> Bool {
  if change is :start_on(id) | :end_on(id) | :move_pin(_, _, id) | :repin(_, id) { id < faces.size }
}

// Whether a change leaves the shot all of its ends and pins, perhaps on other frames.
spec fn keeps_her_faces(change: Change, shot: Shot) -> Bool {
  change is :more_room(_, _) | :move_mouth(_, _, _) | :drop_mouth(_, _)
    or (change is :move_pin(from, to, _) and from != to and spares_the_rest(change, shot))
}

// Whether a face is one of the ends or the pins.
spec fn is_hers(id: Int, shot: Shot) -> Bool {
  id == shot.start or id == shot.end or any _, pinned in shot.pins { pinned == id }
}

// --- More room

spec fn offers_room(changes: [Change], faces: [Face], stock: Stock, shot: Shot) -> Bool {
  offers_fewest_frames(changes, faces, stock, shot)
    and offers_lowest_limit(changes, faces, stock, shot)
    and offers_some_room(changes, faces, stock, shot)
}

// Whatever number of frames would do, that many or fewer are offered, at the shot's own limit.
pub spec fn offers_fewest_frames(
  changes: [Change],
  faces: [Face],
  stock: Stock,
  shot: Shot,
) -> Bool {
  every frames: FrameCount {
    if frames > shot.frames
        and is_way_out(Change.more_room(frames, shot.step_limit), faces, stock, shot) {
      any change in changes {
        change is :more_room(offered, limit)
          and shot.frames < offered <= frames
          and limit == shot.step_limit
      }
    }
  }
}

// Whatever notch would do, that one or a lower one is offered, at the shot's own length.
pub spec fn offers_lowest_limit(
  changes: [Change],
  faces: [Face],
  stock: Stock,
  shot: Shot,
) -> Bool {
  every notch: StepLimit {
    if notch > shot.step_limit
        and is_way_out(Change.more_room(shot.frames, notch), faces, stock, shot) {
      any change in changes {
        change is :more_room(frames, offered)
          and shot.step_limit < offered <= notch
          and frames == shot.frames
      }
    }
  }
}

// If more frames, larger steps or both would do, then some such change that works is offered.
pub spec fn offers_some_room(changes: [Change], faces: [Face], stock: Stock, shot: Shot) -> Bool {
  every frames: FrameCount {
    every notch: StepLimit {
      if frames >= shot.frames
          and notch >= shot.step_limit
          and (frames > shot.frames or notch > shot.step_limit)
          and is_way_out(Change.more_room(frames, notch), faces, stock, shot) {
        any change in changes {
          change is :more_room(_, _) and is_way_out(change, faces, stock, shot)
        }
      }
    }
  }
}

spec fn has_no_more_room(tight: Change, roomy: Change) -> Bool {
  tight is :more_room(fewer, tighter)
    and roomy is :more_room(more, looser)
    and fewer <= more
    and tighter <= looser
}

// --- Moves

pub spec fn offers_moves(
  changes: [Change],
  faces: [Face],
  stock: Stock,
  shot: Shot,
  blocked_frame: Int,
) -> Bool {
  (every from, mouth in shot.mouths {
    if is_blamed(from, shot.mouths, blocked_frame) {
      offers_shortest_move(changes, :mouth(mouth), from, faces, stock, shot)
    }
  })
    and every from, id in shot.pins {
      if is_blamed(from, shot.pins, blocked_frame) {
        offers_shortest_move(changes, :pin(id), from, faces, stock, shot)
      }
    }
}

// Whatever short move of a mouth or a pin would do, it's offered, or else a nearer one is.
pub spec fn offers_shortest_move(
  changes: [Change],
  wish: Wish,
  from: Frame,
  faces: [Face],
  stock: Stock,
  shot: Shot,
) -> Bool {
  every to: Frame {
    if is_good_move(wish, from, to, faces, stock, shot) {
      any change in changes {
        change is :move_mouth(_, offered, _) | :move_pin(_, offered, _)
          and change == wish.moved(from, offered)
          and is_as_near(offered, to, from)
      }
    }
  }
}

pub spec fn is_good_move(
  wish: Wish,
  from: Frame,
  to: Frame,
  faces: [Face],
  stock: Stock,
  shot: Shot,
) -> Bool {
  is_short(from, to, shot)
    and is_clear(from, to, shot)
    and is_way_out(wish.moved(from, to), faces, stock, shot)
}

pub spec fn is_short_if_a_move(change: Change, shot: Shot) -> Bool {
  if change is :move_mouth(from, to, _) | :move_pin(from, to, _) { is_short(from, to, shot) }
}

// A mouth or a pin moves by one to three frames, and never onto an end.
pub spec fn is_short(from: Int, to: Int, shot: Shot) -> Bool {
  1 <= (to - from).abs() <= 3 and 0 < to < shot.frames - 1
}

pub spec fn is_clear(from: Int, to: Int, shot: Shot) -> Bool {
  every other: Frame {
    if shot.mouths.has(other) or shot.pins.has(other) {
      other == from or (other < from and other < to) or (other > from and other > to)
    }
  }
}

// Of two frames that are as far away, the later counts as nearer.
pub spec fn is_as_near(frame: Int, other: Int, from: Int) -> Bool {
  (frame - from).abs() < (other - from).abs()
    or ((frame - from).abs() == (other - from).abs() and frame >= other)
}

// --- Lookalikes

// If the blamed pin is out or mismatched, and any lookalike of it would do, one is offered.
pub spec fn offers_lookalike(
  changes: [Change],
  faces: [Face],
  stock: Stock,
  shot: Shot,
  blocked_frame: Int,
) -> Bool {
  shot.is_in(faces) and every frame, id in shot.pins {
    if is_blamed(frame, shot.pins, blocked_frame)
        and not suits(id, faces, stock, shot)
        and has_lookalike(:pinned(frame), id, faces, stock, shot) {
      any change in changes {
        change is :repin(at, _) and at == frame and is_way_out(change, faces, stock, shot)
      }
    }
  }
}

// Whether a lookalike gives a sequence in this face's place. That's a face with the same mouth,
// and within 3.0 mm of it.
pub spec fn has_lookalike(
  place: Place,
  chosen: FaceId,
  faces: [Face],
  stock: Stock,
  shot: Shot,
) -> Bool {
  opaque
  pose = faces[chosen].pose
  any id: FaceId {
    id < faces.size
      and faces[id].pose.mouth() == pose.mouth()
      and step(faces[id].pose, pose) <= 30
      and is_way_out(place.changed_to(id), faces, stock, shot)
  }
}

// Whether a face is neither out, nor mismatched with an end or a pin.
pub spec fn suits(id: Int, faces: [Face], stock: Stock, shot: Shot) -> Bool {
  not stock.is_out(id)
    and not stock.clashes(faces[id].batch, faces[shot.start].batch)
    and rules.suits_what_must_come(faces, stock, shot, id)
}

spec fn puts_a_face_in(place: Place, change: Change) -> Bool {
  match place {
    :starting => change is :start_on(_)
    :ending => change is :end_on(_)
    :pinned(frame) => change is :repin(at, _) and at == frame
  }
}

// --- Dropping and unpinning

pub spec fn offers_drop(
  changes: [Change],
  faces: [Face],
  stock: Stock,
  shot: Shot,
  blocked_frame: Int,
) -> Bool {
  every frame, mouth in shot.mouths {
    drop = Change.drop_mouth(frame, mouth)
    if is_blamed(frame, shot.mouths, blocked_frame) and is_way_out(drop, faces, stock, shot) {
      changes.has(drop)
    }
  }
}

// Whether unpinning a frame gives a sequence, and no pin that's nearer to the blocked frame would.
pub spec fn is_nearest_to_unpin(
  frame: Frame,
  faces: [Face],
  stock: Stock,
  shot: Shot,
  blocked_frame: Int,
) -> Bool {
  shot.pins.has(frame)
    and is_way_out(Change.unpin(frame), faces, stock, shot)
    and every other, _ in shot.pins {
      if is_way_out(Change.unpin(other), faces, stock, shot) {
        is_as_near(frame, other, blocked_frame)
      }
    }
}
