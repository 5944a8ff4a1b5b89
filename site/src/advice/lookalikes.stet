// Offers a lookalike for an end or a pin that's out, or in mismatched paint.
part of advice

// A face that's further than this from an end or a pin would change the expression.
const lookalike_reach = 30

// Where the animator has chosen a face herself.
pub type Place = starting | ending | pinned(Frame)

fn Place.changed_to(self, id: FaceId) -> Change {
  match self {
    :starting => :start_on(id)
    :ending => :end_on(id)
    :pinned(frame) => :repin(frame, id)
  }
}

// Unlike an end's, the blamed pin's lookalike is only offered if it gives a sequence.
fn pin_lookalike(steps: Steps, stock: Stock, shot: Shot, blocked_frame: Int) -> List<Change> {
  proved require shot.is_in(steps.faces)
  claim never panics
  claim every change in result {
    change is not :unpin(_)
      and is_fair(change, shot, blocked_frame)
      and is_way_out(change, steps.faces, stock, shot)
  }

  claim offers_lookalike(result, steps.faces, stock, shot, blocked_frame)

  frame = to_blame(shot.pins, blocked_frame) else return []

  if is_usable(shot.pins[frame], steps.faces, stock, shot) { return [] }
  change = lookalike_change(:pinned(frame), shot.pins[frame], steps, stock, shot) else return []
  if works(change, steps, stock, shot) { [change] } else { [] }
}

// Replaces a face by the closest lookalike that gives a sequence, or failing that by the closest.
fn lookalike_change(
  place: Place,
  chosen: FaceId,
  steps: Steps,
  stock: Stock,
  shot: Shot,
) -> Change? {
  require shot.is_in(steps.faces) and chosen < steps.faces.size
  claim never panics
  claim if result is some(change) {
    names_only(steps.faces, change) and puts_a_face_in(place, change)
  }

  claim if has_lookalike(place, chosen, steps.faces, stock, shot) {
    result is some(change) and is_way_out(change, steps.faces, stock, shot)
  }

  (faces, face) = (steps.faces, steps.faces[chosen])
  usable = candidates(place, face.pose.mouth(), faces, stock, shot)

  // The closest nearly always works, which saves a search for each of the others.
  closest = try usable.min_by(id => step(faces[id].pose, face.pose))
  if works(place.changed_to(closest), steps, stock, shot) { return place.changed_to(closest) }
  lookalikes = usable.filter(id => step(faces[id].pose, face.pose) <= lookalike_reach)
  prove if has_lookalike(place, chosen, faces, stock, shot) {
    any id in lookalikes { is_way_out(place.changed_to(id), faces, stock, shot) }
  }

  place.changed_to(closest_that_works(lookalikes, place, chosen, steps, stock, shot) else closest)
}

fn closest_that_works(
  ids: [FaceId],
  place: Place,
  chosen: FaceId,
  steps: Steps,
  stock: Stock,
  shot: Shot,
) -> FaceId? {
  proved require shot.is_in(steps.faces) and chosen < steps.faces.size
  proved require every id in ids { id < steps.faces.size }
  claim never panics
  claim if result is some(id) {
    id < steps.faces.size and is_way_out(place.changed_to(id), steps.faces, stock, shot)
  } else {
    every id in ids {
      not is_way_out(place.changed_to(id), steps.faces, stock, shot)
    }
  }

  closest_first = ids.sorted_by(id => step(steps.faces[id].pose, steps.faces[chosen].pose))
  for id in closest_first {
    if works(place.changed_to(id), steps, stock, shot) { return id }
  }

  none
}

// The faces with a mouth that could go in a place, if the size of the steps didn't matter.
fn candidates(place: Place, mouth: Mouth, faces: [Face], stock: Stock, shot: Shot) -> List<FaceId> {
  proved require shot.is_in(faces)
  claim never panics
  claim every id in result { id < faces.size }
  claim every id: FaceId {
    if id < faces.size
        and faces[id].pose.mouth() == mouth
        and is_way_out(place.changed_to(id), faces, stock, shot) {
      result.has(id)
    }
  }

  var found = List<FaceId>()
  for id in 0..min(faces.size, library.face_count) {
    if faces[id].pose.mouth() == mouth and could_go(id, place, faces, stock, shot) {
      found.push(id)
    }
  }

  found
}

fn could_go(id: FaceId, place: Place, faces: [Face], stock: Stock, shot: Shot) -> Bool {
  proved require shot.is_in(faces) and id < faces.size
  claim never panics
  claim if is_way_out(place.changed_to(id), faces, stock, shot) { result }

  changed = place.changed_to(id).applied_to(shot)

  prove if place is :pinned(frame) { changed.pins.get(frame) == id }
  is_usable(id, faces, stock, changed)
}

// Whether a face is in its box, and in paint that goes with the shot's ends and pins.
fn is_usable(id: Int, faces: [Face], stock: Stock, shot: Shot) -> Bool {
  require shot.is_in(faces) and 0 <= id < faces.size
  claim result == suits(id, faces, stock, shot)

  batch = faces[id].batch
  not stock.is_out(id)
    and not stock.clashes(batch, faces[shot.start].batch)
    and not stock.clashes(batch, faces[shot.end].batch)
    and shot.pins.all((_, pinned) => not stock.clashes(batch, faces[pinned].batch))
}
