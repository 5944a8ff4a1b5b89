// Why the advice can skip the changes that it doesn't try.
part of advice

// If some of the pins block a shot by themselves, it's still blocked once any other is unpinned.
proof fn other_pins_are_innocent(
  blocking: Map<Frame, FaceId>,
  faces: [Face],
  stock: Stock,
  shot: Shot,
) {
  require every frame, id in blocking { shot.pins.get(frame) == id }
  require not has_sequence(faces, stock, Shot { ..shot, pins: blocking })
  claim every frame: Frame {
    blocking.has(frame) or not is_way_out(Change.unpin(frame), faces, stock, shot)
  } by {
    if not blocking.has(frame) and Change.unpin(frame).applied_to(shot) returns changed {
      prove every other, id in blocking { changed.pins.get(other) == id }
      prove every ids: List<Int> {
        if keeps_rules(faces, stock, changed, ids) {
          keeps_rules(faces, stock, Shot { ..shot, pins: blocking }, ids)
        }
      }
    }
  }
}

proof fn her_faces_suit(id: Int, faces: [Face], stock: Stock, shot: Shot) {
  require is_hers(id, shot)
  claim if has_sequence(faces, stock, shot) { shot.is_in(faces) and suits(id, faces, stock, shot) }
}

proof fn an_unsuitable_face_stays(
  id: Int,
  change: Change,
  faces: [Face],
  stock: Stock,
  shot: Shot,
) {
  require shot.is_in(faces) and is_hers(id, shot) and not suits(id, faces, stock, shot)
  require keeps_her_faces(change, shot)
  claim not is_way_out(change, faces, stock, shot)

  if change.applied_to(shot) returns changed {
    prove every frame, pinned in shot.pins {
      changed.pins.get(if change is :move_pin(from, to, _) and from == frame { to } else { frame })
        == pinned
    }

    prove every _, pinned in shot.pins {
      any _, other in changed.pins { other == pinned }
    }

    her_faces_suit(id, faces, stock, changed)
  }
}

proof fn only_another_face_helps(blocked: Blockage, faces: [Face], stock: Stock, shot: Shot) {
  require shot.is_in(faces)
  claim if blocked is :face_out(_, _, _) | :ends_clash | :bad_pin(_, _, :out(_) | :clash(_, _))
      and blockage.is_true_of(blocked, faces, stock, shot) {
    every change: Change {
      if keeps_her_faces(change, shot) { not is_way_out(change, faces, stock, shot) }
    }
  } by {
    id = if blocked is :face_out(_, out, _) {
      out
    } else if blocked is :bad_pin(_, pinned, _) {
      Int(pinned)
    } else {
      Int(shot.start)
    }

    prove every change: Change {
      if keeps_her_faces(change, shot) { not is_way_out(change, faces, stock, shot) }
    } by {
      an_unsuitable_face_stays(id, change, faces, stock, shot)
    }
  }
}

proof fn no_drop_helps(blocked: Blockage, faces: [Face], stock: Stock, shot: Shot) {
  require shot.is_in(faces)
  claim if blocked is :face_out(_, _, _) | :ends_clash | :bad_pin(_, _, _)
      and blocked is not :bad_pin(_, _, :lacks(_))
      and blockage.is_true_of(blocked, faces, stock, shot) {
    every frame, mouth in shot.mouths {
      not is_way_out(Change.drop_mouth(frame, mouth), faces, stock, shot)
    }
  }

  only_another_face_helps(blocked, faces, stock, shot)
}

// Any sequence will do for a longer shot, if its ending face is held.
proof fn more_room_never_hurts(
  faces: [Face],
  stock: Stock,
  shot: Shot,
  tight: Change,
  roomy: Change,
) {
  require has_no_more_room(tight, roomy) and is_way_out(tight, faces, stock, shot)
  claim is_way_out(roomy, faces, stock, shot)

  (before, after) = (tight.applied_to(shot), roomy.applied_to(shot))
  prove identical(before.pins, after.pins) and identical(before.mouths, after.mouths)
  prove every ids: List<Int> {
    if keeps_rules(faces, stock, before, ids) {
      keeps_rules(
        faces,
        stock,
        after,
        List.filled_by(after.frames, frame => ids[min(frame, ids.size - 1)]),
      )
    }
  }
}
