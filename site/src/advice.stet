// Suggests small changes that get a blocked shot going, by searching with each one made.
import ./blockage { Blockage }
import ./face { Face, Mouth, step }
import ./library { FaceId }
import ./rules { keeps_rules }
import ./search
import ./shot { Frame, FrameCount, Shot, StepLimit, limit_notch, loosest_limit, most_frames }
import ./stock { Stock }
import ./swaps { Swaps }

part proofs/advice

// A mouth or a pin that's moved further than this would no longer match the dialogue.
const nudges = [1, -1, 2, -2, 3, -3]

// A face that's further than this from an end or a pin would change the expression.
const lookalike_reach = 30

// When more frames and larger steps are both needed, these limits are tried.
const fallback_limits = [40, 60, loosest_limit]

pub type Change =
  | retime(frames: FrameCount, step_limit: StepLimit)
  | move_mouth(from: Frame, to: Frame, mouth: Mouth)
  | drop_mouth(frame: Frame, mouth: Mouth)
  | start_on(FaceId)
  | end_on(FaceId)
  | move_pin(from: Frame, to: Frame, id: FaceId)
  | repin(frame: Frame, id: FaceId)
  | unpin(frame: Frame)

pub fn Change.applied_to(self, shot: Shot) -> Shot {
  // A change does what its button says, and leaves the rest of the shot alone.
  claim result.start == if self is :start_on(id) { id } else { shot.start }
  claim result.end == if self is :end_on(id) { id } else { shot.end }
  claim if self is :retime(frames, step_limit) {
    result.frames == frames and result.step_limit == step_limit
  } else {
    result.frames == shot.frames and result.step_limit == shot.step_limit
  }

  claim every frame: Frame {
    result.mouths.get(frame) == match self {
      :move_mouth(_, to, mouth) if to == frame => some(mouth)
      :move_mouth(from, _, _) | :drop_mouth(from, _) if from == frame => none
      else => shot.mouths.get(frame)
    }
  }

  claim every frame: Frame {
    result.pins.get(frame) == match self {
      :move_pin(_, to, id) | :repin(to, id) if to == frame => some(id)
      :move_pin(from, _, _) | :unpin(from) if from == frame => none
      else => shot.pins.get(frame)
    }
  }

  var changed = shot
  match self {
    :retime(frames, step_limit) => (changed.frames, changed.step_limit) = (frames, step_limit)
    :move_mouth(from, to, mouth) => {
      changed.set_mouth(from, none)
      changed.set_mouth(to, mouth)
    }
    :drop_mouth(frame, _) => changed.set_mouth(frame, none)
    :start_on(id) => changed.start = id
    :end_on(id) => changed.end = id
    :move_pin(from, to, id) => {
      changed.set_pin(from, none)
      changed.set_pin(to, id)
    }
    :repin(frame, id) => changed.set_pin(frame, id)
    :unpin(frame) => changed.set_pin(frame, none)
  }

  changed
}

// Where the animator has chosen a face herself.
pub type Place = starting | ending | pinned(Frame)

fn Place.changed_to(self, id: FaceId) -> Change {
  match self {
    :starting => :start_on(id)
    :ending => :end_on(id)
    :pinned(frame) => :repin(frame, id)
  }
}

// What she can ask for on a frame.
pub type Wish = mouth(Mouth) | pin(FaceId)

fn Wish.moved(self, from: Frame, to: Frame) -> Change {
  match self {
    :mouth(mouth) => :move_mouth(from, to, mouth)
    :pin(id) => :move_pin(from, to, id)
  }
}

pub data Advice {
  changes: List<Change>,
  // Whether each change gives a sequence. If not, the shot has something else wrong with it too.
  is_enough: Bool,
}

pub fn advise(faces: [Face], stock: Stock, shot: Shot, blocked: Blockage) -> Advice {
  require shot.is_in(faces)
  claim never panics
  claim terminates
  claim if result.is_enough { not result.changes.is_empty() }
  claim every change in result.changes {
    has_sequence(faces, stock, change.applied_to(shot)) == result.is_enough
  }

  claim every change in result.changes { spares_the_rest(change, shot) }
  claim every change in result.changes { is_short_if_a_move(change, shot) }

  // No way out of a blocked shot is hidden, and each is offered at its smallest.
  spec is_blocked = blockage.is_true_of(blocked, faces, stock, shot)
  claim if is_blocked { offers_fewest_frames(result.changes, faces, stock, shot) }
  claim if is_blocked { offers_lowest_limit(result.changes, faces, stock, shot) }
  claim if is_blocked { offers_some_retiming(result.changes, faces, stock, shot) }
  claim every from, mouth in shot.mouths {
    if is_blocked and is_blamed(from, shot.mouths, blocked.frame(shot)) {
      offers_shortest_move(result.changes, :mouth(mouth), from, faces, stock, shot)
    }
  }

  claim every from, id in shot.pins {
    if is_blocked and is_blamed(from, shot.pins, blocked.frame(shot)) {
      offers_shortest_move(result.changes, :pin(id), from, faces, stock, shot)
    }
  }

  claim if is_blocked {
    offers_drop(result.changes, faces, stock, shot, blocked.frame(shot))
  }

  // If an end is in the way, and any face that's like it would do, she's promised a sequence.
  claim if blocked is :ends_clash | :face_out(0, _, _) {
    if has_stand_in(:starting, shot.start, faces, stock, shot) { result.is_enough }
  }

  claim if blocked is :ends_clash | :face_out(1.., _, _) {
    if has_stand_in(:ending, shot.end, faces, stock, shot) { result.is_enough }
  }

  // Unpinning the blamed pin is offered if that's enough, and also if nothing is.
  claim every frame, _ in shot.pins {
    if is_blamed(frame, shot.pins, blocked.frame(shot)) {
      result.changes.has(:unpin(frame))
        == (not result.is_enough
          or has_sequence(faces, stock, Change.unpin(frame).applied_to(shot)))
    }
  }

  // If the blamed pin is out or mismatched, and any face that's like it would do, one is offered.
  claim every frame, id in shot.pins {
    if is_blamed(frame, shot.pins, blocked.frame(shot))
        and not is_usable(id, faces, stock, shot)
        and has_stand_in(:pinned(frame), id, faces, stock, shot) {
      result.is_enough and any change in result.changes { change is :repin(at, _) and at == frame }
    }
  }

  // No offer takes away, moves or replaces any pin but the blamed one.
  claim every change in result.changes {
    every frame, id in shot.pins {
      is_blamed(frame, shot.pins, blocked.frame(shot))
        or change.applied_to(shot).pins.get(frame) == id
    }
  }

  swaps = Swaps(faces, shot.step_limit)
  (mouth, pin) =
    (to_blame(shot.mouths, blocked.frame(shot)), to_blame(shot.pins, blocked.frame(shot)))
  var changes = List<Change>()

  // Only another face gets round one that's out, or in the wrong paint.
  if blocked is not :face_out(_, _, _) | :ends_clash | :bad_pin(_, _, :out(_) | :clash(_, _)) {
    changes.append(retimings(swaps, stock, shot))
    if mouth is some(from)
        and nudged(:mouth(shot.mouths[from]), from, swaps, stock, shot) is some(move) {
      changes.push(move)
    }

    if pin is some(from) and nudged(:pin(shot.pins[from]), from, swaps, stock, shot) is some(move) {
      changes.push(move)
    }
  }

  var direct = direct_changes(swaps, stock, shot, blocked)
  if pin is some(frame) {
    if pin_lookalike(frame, shot.pins[frame], swaps, stock, shot) is some(change) {
      changes.push(change)
    }

    direct.push(:unpin(frame))
  }

  changes.append(direct.filter(change => works(change, swaps, stock, shot)))
  if changes.is_empty() { return Advice { changes: direct, is_enough: false } }
  Advice { changes, is_enough: true }
}

pub spec fn has_sequence(faces: [Face], stock: Stock, shot: Shot) -> Bool {
  any ids: List<Int> { keeps_rules(faces, stock, shot, ids) }
}

// Whether some face with this one's mouth, and within 3.0 mm of it, gives a sequence in its place.
pub spec fn has_stand_in(
  place: Place,
  chosen: FaceId,
  faces: [Face],
  stock: Stock,
  shot: Shot,
) -> Bool {
  pose = faces[chosen].pose
  any id: FaceId {
    change: Change = match place {
      :starting => :start_on(id)
      :ending => :end_on(id)
      :pinned(frame) => :repin(frame, id)
    }

    id < faces.size
      and faces[id].pose.mouth() == pose.mouth()
      and step(faces[id].pose, pose) <= 30
      and has_sequence(faces, stock, change.applied_to(shot))
  }
}

// A mouth or a pin that's changed is the one that's named, and it doesn't land on or cross another.
pub spec fn spares_the_rest(change: Change, shot: Shot) -> Bool {
  match change {
    :drop_mouth(frame, mouth) => shot.mouths.get(frame) == mouth
    :move_mouth(from, to, mouth) => shot.mouths.get(from) == mouth and is_clear(from, to, shot)
    :move_pin(from, to, id) => shot.pins.get(from) == id and is_clear(from, to, shot)
    :repin(frame, _) | :unpin(frame) => shot.pins.has(frame)
    else => true
  }
}

pub spec fn is_clear(from: Int, to: Int, shot: Shot) -> Bool {
  every other: Frame {
    if shot.mouths.has(other) or shot.pins.has(other) {
      other == from or (other < from and other < to) or (other > from and other > to)
    }
  }
}

fn works(change: Change, swaps: Swaps, stock: Stock, shot: Shot) -> Bool {
  claim result == has_sequence(swaps.faces, stock, change.applied_to(shot))

  changed = change.applied_to(shot)
  if changed.step_limit == swaps.limit { return search.is_possible(swaps, stock, changed) }
  search.is_possible(Swaps(swaps.faces, changed.step_limit), stock, changed)
}

// The changes that remove an end or a mouth that's in the way.
fn direct_changes(swaps: Swaps, stock: Stock, shot: Shot, blocked: Blockage) -> List<Change> {
  require shot.is_in(swaps.faces)
  claim every change in result {
    spares_the_rest(change, shot) and change is :drop_mouth(_, _) | :start_on(_) | :end_on(_)
  }

  changes: List<Change?> = match blocked {
    :face_out(0, _, _) => [stand_in(:starting, shot.start, swaps, stock, shot)]
    :face_out(_, _, _) => [stand_in(:ending, shot.end, swaps, stock, shot)]
    :ends_clash => [
      stand_in(:starting, shot.start, swaps, stock, shot),
      stand_in(:ending, shot.end, swaps, stock, shot),
    ]
    :bad_pin(_, _, fault) if fault is not :lacks(_) => []
    else => [
      to_blame(shot.mouths, blocked.frame(shot))
        .map(frame => Change.drop_mouth(frame, shot.mouths[frame])),
    ]
  }

  changes.filter_map(change => change)
}

// Unlike an end's, a pin's lookalike is only offered if it gives a sequence.
fn pin_lookalike(frame: Frame, id: FaceId, swaps: Swaps, stock: Stock, shot: Shot) -> Change? {
  require shot.is_in(swaps.faces) and id < swaps.faces.size

  if is_usable(id, swaps.faces, stock, shot) { return none }
  change = try stand_in(:pinned(frame), id, swaps, stock, shot)
  if works(change, swaps, stock, shot) { change } else { none }
}

// Whether a face is in its box, and in paint that goes with the shot's ends and pins.
pub fn is_usable(id: Int, faces: [Face], stock: Stock, shot: Shot) -> Bool {
  require shot.is_in(faces) and 0 <= id < faces.size

  batch = faces[id].batch
  not stock.is_out(id)
    and not stock.clashes(batch, faces[shot.start].batch)
    and not stock.clashes(batch, faces[shot.end].batch)
    and shot.pins.all((_, pinned) => not stock.clashes(batch, faces[pinned].batch))
}

// Replaces a face by the closest lookalike that gives a sequence, or failing that by the closest.
fn stand_in(place: Place, chosen: FaceId, swaps: Swaps, stock: Stock, shot: Shot) -> Change? {
  require shot.is_in(swaps.faces) and chosen < swaps.faces.size
  claim never panics
  claim result is none
    or any id: FaceId { id < swaps.faces.size and result == place.changed_to(id) }
  claim if has_stand_in(place, chosen, swaps.faces, stock, shot) {
    result is some(change) and has_sequence(swaps.faces, stock, change.applied_to(shot))
  }

  (faces, face) = (swaps.faces, swaps.faces[chosen])
  usable = List<FaceId>.filled_by(min(faces.size, library.face_count), id => id).filter(id => {
    faces[id].pose.mouth() == face.pose.mouth()
      and is_usable(id, faces, stock, place.changed_to(id).applied_to(shot))
  })

  prove every id: FaceId {
    if id < faces.size
        and faces[id].pose.mouth() == face.pose.mouth()
        and has_sequence(faces, stock, place.changed_to(id).applied_to(shot)) {
      is_usable(id, faces, stock, place.changed_to(id).applied_to(shot)) and usable.has(id)
    }
  }

  // The closest nearly always works, which saves a search for each of the others.
  closest = try usable.min_by(id => step(faces[id].pose, face.pose))
  if works(place.changed_to(closest), swaps, stock, shot) { return place.changed_to(closest) }
  working = usable.filter(id => {
    step(faces[id].pose, face.pose) <= lookalike_reach
      and works(place.changed_to(id), swaps, stock, shot)
  })

  prove every id in working {
    has_sequence(faces, stock, place.changed_to(id).applied_to(shot))
  }

  prove if has_stand_in(place, chosen, faces, stock, shot) { not working.is_empty() }
  place.changed_to(working.min_by(id => step(faces[id].pose, face.pose)) else closest)
}

// The frame of the mouth or the pin that's on the blocked frame, or else of the last one before it.
fn to_blame<T>(wishes: Map<Frame, T>, blocked_frame: Int) -> Frame? {
  claim every frame, _ in wishes { is_blamed(frame, wishes, blocked_frame) == (result == frame) }
  claim if result is some(frame) { wishes.has(frame) }

  wishes.keys().filter(frame => frame <= blocked_frame).max()
}

fn nudged(wish: Wish, from: Frame, swaps: Swaps, stock: Stock, shot: Shot) -> Change? {
  claim if result is some(change) {
    has_sequence(swaps.faces, stock, change.applied_to(shot)) and any to: Frame {
      change == wish.moved(from, to) and is_short(from, to, shot) and is_clear(from, to, shot)
    }
  }

  claim offers_shortest_move(
    if result is some(change) { [change] } else { [] },
    wish,
    from,
    swaps.faces,
    stock,
    shot,
  )

  taken = shot.mouths.keys() + shot.pins.keys()
  for nudge in nudges {
    to = Frame.of(from + nudge) else continue

    // Crossing another mouth or pin would change the word that's spoken, or the order of the moods.
    if taken.any(other => other != from and min(from, to) <= other <= max(from, to)) { continue }
    change = wish.moved(from, to)
    if 0 < to < shot.frames - 1 and works(change, swaps, stock, shot) { return change }
  }

  none
}

// The fewest frames that would do, and the smallest steps, or failing those a change to both.
fn retimings(swaps: Swaps, stock: Stock, shot: Shot) -> List<Change> {
  claim every change in result {
    change is :retime(_, _) and has_sequence(swaps.faces, stock, change.applied_to(shot))
  }

  claim offers_fewest_frames(result, swaps.faces, stock, shot)
  claim offers_lowest_limit(result, swaps.faces, stock, shot)
  claim offers_some_retiming(result, swaps.faces, stock, shot)

  looser = List.filled_by((loosest_limit - shot.step_limit) / limit_notch, n => {
    Change.retime(shot.frames, shot.step_limit + (n + 1) * limit_notch)
  })

  prove every notch: StepLimit {
    if notch > shot.step_limit {
      looser[(notch - shot.step_limit) / limit_notch - 1] == :retime(shot.frames, notch)
    }
  }

  var single = List<Change>()
  if first_that_works(longer(shot, shot.step_limit), swaps, stock, shot) is some(change) {
    single.push(change)
  }

  if first_that_works(looser, swaps, stock, shot) is some(change) { single.push(change) }
  if not single.is_empty() { return single }
  for limit in fallback_limits {
    if limit <= shot.step_limit { continue }
    if first_that_works(longer(shot, limit), Swaps(swaps.faces, limit), stock, shot) is some(both) {
      return [both]
    }
  }

  []
}

fn longer(shot: Shot, limit: StepLimit) -> List<Change> {
  claim every frames: FrameCount {
    if frames > shot.frames {
      result.has(:retime(frames, limit))
        and result[frames - shot.frames - 1] == :retime(frames, limit)
    }
  }

  List.filled_by(most_frames - shot.frames, n => Change.retime(shot.frames + n + 1, limit))
}

// More room never hurts, since a face can be held. So the list can be searched by halves.
fn first_that_works(by_room: [Change], swaps: Swaps, stock: Stock, shot: Shot) -> Change? {
  proved require every later in 0..by_room.size {
    every earlier in 0..=later { has_no_more_room(by_room[earlier], by_room[later]) }
  }

  claim if result is some(change) {
    by_room.has(change) and has_sequence(swaps.faces, stock, change.applied_to(shot))
  }

  claim every change in by_room {
    if has_sequence(swaps.faces, stock, change.applied_to(shot)) {
      result is some(first) and has_no_more_room(first, change)
    }
  }

  prove every tight in by_room {
    every roomy in by_room {
      if has_no_more_room(tight, roomy)
          and has_sequence(swaps.faces, stock, tight.applied_to(shot)) {
        has_sequence(swaps.faces, stock, roomy.applied_to(shot))
      }
    }
  } by {
    more_room_never_hurts(swaps.faces, stock, shot, tight, roomy)
  }

  by_room.get(by_room.partition_point(change => not works(change, swaps, stock, shot)))
}
