// Suggests small changes that get a blocked shot going, by searching with each one made.
import ./blockage { Blockage }
import ./face { Face, Mouth, step }
import ./library { FaceId }
import ./rules { keeps_rules }
import ./search
import ./shot { Frame, FrameCount, Shot, StepLimit, limit_notch, loosest_limit, most_frames }
import ./stock { Stock }
import ./swaps { Swaps }

part proofs/advice

// A mouth or a pin that's moved further than this would no longer match the dialogue.
const nudges = [1, -1, 2, -2, 3, -3]

// A face that's further than this from an end or a pin would change the expression.
const lookalike_reach = 30

// When more frames and larger steps are both needed, these limits are tried.
const fallback_limits = [40, 60, loosest_limit]

pub type Change =
  // More frames, larger steps or both. As with the sliders, each pin and mouth stays on its frame.
  | more_room(frames: FrameCount, step_limit: StepLimit)
  | move_mouth(from: Frame, to: Frame, mouth: Mouth)
  | drop_mouth(frame: Frame, mouth: Mouth)
  | start_on(FaceId)
  | end_on(FaceId)
  | move_pin(from: Frame, to: Frame, id: FaceId)
  | repin(frame: Frame, id: FaceId)
  | unpin(frame: Frame)

pub fn Change.applied_to(self, shot: Shot) -> Shot {
  // A change does what its button says, and leaves the rest of the shot alone.
  claim result.start == if self is :start_on(id) { id } else { shot.start }
  claim result.end == if self is :end_on(id) { id } else { shot.end }
  claim if self is :more_room(frames, step_limit) {
    result.frames == frames and result.step_limit == step_limit
  } else {
    result.frames == shot.frames and result.step_limit == shot.step_limit
  }

  claim every frame: Frame {
    result.mouths.get(frame) == match self {
      :move_mouth(_, to, mouth) if to == frame => some(mouth)
      :move_mouth(from, _, _) | :drop_mouth(from, _) if from == frame => none
      else => shot.mouths.get(frame)
    }
  }

  claim every frame: Frame {
    result.pins.get(frame) == match self {
      :move_pin(_, to, id) | :repin(to, id) if to == frame => some(id)
      :move_pin(from, _, _) | :unpin(from) if from == frame => none
      else => shot.pins.get(frame)
    }
  }

  var changed = shot
  match self {
    :more_room(frames, step_limit) => (changed.frames, changed.step_limit) = (frames, step_limit)
    :move_mouth(from, to, mouth) => {
      changed.set_mouth(from, none)
      changed.set_mouth(to, mouth)
    }
    :drop_mouth(frame, _) => changed.set_mouth(frame, none)
    :start_on(id) => changed.start = id
    :end_on(id) => changed.end = id
    :move_pin(from, to, id) => {
      changed.set_pin(from, none)
      changed.set_pin(to, id)
    }
    :repin(frame, id) => changed.set_pin(frame, id)
    :unpin(frame) => changed.set_pin(frame, none)
  }

  changed
}

// Where the animator has chosen a face herself.
pub type Place = starting | ending | pinned(Frame)

fn Place.changed_to(self, id: FaceId) -> Change {
  match self {
    :starting => :start_on(id)
    :ending => :end_on(id)
    :pinned(frame) => :repin(frame, id)
  }
}

// What she can ask for on a frame.
pub type Wish = mouth(Mouth) | pin(FaceId)

fn Wish.moved(self, from: Frame, to: Frame) -> Change {
  match self {
    :mouth(mouth) => :move_mouth(from, to, mouth)
    :pin(id) => :move_pin(from, to, id)
  }
}

pub data Advice {
  changes: List<Change>,
  // Whether each change gives a sequence. If not, none of them does, though one that the advice
  // doesn't try, such as "Retime…", still may.
  is_enough: Bool,
}

pub fn advise(faces: [Face], stock: Stock, shot: Shot, blocked: Blockage) -> Advice {
  require shot.is_in(faces)
  claim never panics
  claim terminates
  claim if result.is_enough { not result.changes.is_empty() }
  claim every change in result.changes {
    is_way_out(change, faces, stock, shot) == result.is_enough
  }

  claim every change in result.changes { spares_the_rest(change, shot) }
  claim every change in result.changes { is_short_if_a_move(change, shot) }

  // No way out of a blocked shot is hidden, and each is offered at its smallest.
  spec is_blocked = blockage.is_true_of(blocked, faces, stock, shot)
  claim if is_blocked { offers_fewest_frames(result.changes, faces, stock, shot) }
  claim if is_blocked { offers_lowest_limit(result.changes, faces, stock, shot) }
  claim if is_blocked { offers_some_room(result.changes, faces, stock, shot) }
  claim if is_blocked {
    offers_moves(result.changes, faces, stock, shot, blocked.frame(shot))
  }

  claim if is_blocked {
    offers_drop(result.changes, faces, stock, shot, blocked.frame(shot))
  }

  // If an end is in the way, and any lookalike of it would do, she's promised a sequence.
  claim if blocked is :ends_clash | :face_out(0, _, _) {
    if has_lookalike(:starting, shot.start, faces, stock, shot) { result.is_enough }
  }

  claim if blocked is :ends_clash | :face_out(1.., _, _) {
    if has_lookalike(:ending, shot.end, faces, stock, shot) { result.is_enough }
  }

  // Unpinning the blamed pin is offered if that's enough, and also if nothing is.
  claim every frame, _ in shot.pins {
    if is_blamed(frame, shot.pins, blocked.frame(shot)) {
      result.changes.has(:unpin(frame))
        == (not result.is_enough or is_way_out(Change.unpin(frame), faces, stock, shot))
    }
  }

  // She's never left blocked when unpinning one frame, whichever it is, would give a sequence.
  claim every frame, _ in shot.pins {
    if is_way_out(Change.unpin(frame), faces, stock, shot) { result.is_enough }
  }

  claim offers_lookalike(result.changes, faces, stock, shot, blocked.frame(shot))

  // No offer moves or replaces any pin but the blamed one. Another is unpinned only by a lone
  // offer, which is for the nearest that would do.
  claim every change in result.changes {
    spares_other_pins(change, shot, blocked.frame(shot))
      or (result.changes.size == 1
        and change is :unpin(frame)
        and is_nearest_to_unpin(frame, faces, stock, shot, blocked.frame(shot)))
  }

  swaps = Swaps(faces, shot.step_limit)
  direct = direct_changes(swaps, stock, shot, blocked)
  roomier = room_and_moves(swaps, stock, shot, blocked)
  lookalike = pin_lookalike(swaps, stock, shot, blocked.frame(shot))
  working = those_that_work(direct, swaps, stock, shot)
  changes = roomier + lookalike + working
  prove every change in changes { is_way_out(change, faces, stock, shot) }
  if not changes.is_empty() { return Advice { changes, is_enough: true } }
  if nearest_to_unpin(swaps, stock, shot, blocked.frame(shot)) is some(frame) {
    return Advice { changes: [:unpin(frame)], is_enough: true }
  }

  Advice { changes: direct, is_enough: false }
}

// Of the frames whose unpinning gives a sequence, the nearest to the blocked one.
fn nearest_to_unpin(swaps: Swaps, stock: Stock, shot: Shot, blocked_frame: Size) -> Frame? {
  proved require shot.is_in(swaps.faces) and swaps.limit == shot.step_limit
  claim never panics
  claim if result is some(frame) {
    is_nearest_to_unpin(frame, swaps.faces, stock, shot, blocked_frame)
  } else {
    every frame, _ in shot.pins {
      not is_way_out(Change.unpin(frame), swaps.faces, stock, shot)
    }
  }

  suspects = worth_unpinning(swaps, stock, shot, blocked_frame)
  mending = suspects.filter(frame => works(:unpin(frame), swaps, stock, shot))
  prove every frame in suspects {
    mending.has(frame) == is_way_out(Change.unpin(frame), swaps.faces, stock, shot)
  }

  mending.min_by(frame => ((frame - blocked_frame).abs(), -frame))
}

// The pins on either side of a blocking step usually block the shot by themselves. Then unpinning
// another is no use, which saves a search for each.
fn worth_unpinning(swaps: Swaps, stock: Stock, shot: Shot, blocked_frame: Size) -> List<Frame> {
  proved require shot.is_in(swaps.faces) and swaps.limit == shot.step_limit
  claim never panics
  claim every frame in result { shot.pins.has(frame) }
  claim every frame, _ in shot.pins {
    result.has(frame) or not is_way_out(Change.unpin(frame), swaps.faces, stock, shot)
  }

  before = to_blame(shot.pins, blocked_frame - 1)
  beside = shot.pins.filter((frame, _) => frame == blocked_frame or frame == before)
  if search.is_possible(swaps, stock, Shot { ..shot, pins: beside }) { return shot.pins.keys() }
  proof other_pins_are_innocent(beside, swaps.faces, stock, shot)
  beside.keys()
}

// The changes that leave the shot its faces and its mouths, and give them more room.
fn room_and_moves(swaps: Swaps, stock: Stock, shot: Shot, blocked: Blockage) -> List<Change> {
  proved require shot.is_in(swaps.faces) and swaps.limit == shot.step_limit
  claim never panics
  claim every change in result {
    change is not :unpin(_)
      and is_fair(change, shot, blocked.frame(shot))
      and is_way_out(change, swaps.faces, stock, shot)
  }

  claim if blockage.is_true_of(blocked, swaps.faces, stock, shot) {
    offers_room(result, swaps.faces, stock, shot)
      and offers_moves(result, swaps.faces, stock, shot, blocked.frame(shot))
  }

  // Only another face gets round one that's out, or in the wrong paint.
  if blocked is :face_out(_, _, _) | :ends_clash | :bad_pin(_, _, :out(_) | :clash(_, _)) {
    proof only_another_face_helps(blocked, swaps.faces, stock, shot)
    return []
  }

  room_changes(swaps, stock, shot) + moves(swaps, stock, shot, blocked.frame(shot))
}

// The shortest move of the blamed mouth, and that of the blamed pin.
fn moves(swaps: Swaps, stock: Stock, shot: Shot, blocked_frame: Int) -> List<Change> {
  proved require shot.is_in(swaps.faces)
  claim never panics
  claim every change in result {
    change is not :unpin(_)
      and is_fair(change, shot, blocked_frame)
      and is_way_out(change, swaps.faces, stock, shot)
  }

  claim offers_moves(result, swaps.faces, stock, shot, blocked_frame)

  var found = List<Change>()
  if to_blame(shot.mouths, blocked_frame) is some(from) {
    mouth = Wish.mouth(shot.mouths[from])
    if nudged(mouth, from, swaps, stock, shot) is some(to) { found.push(mouth.moved(from, to)) }
  }

  if to_blame(shot.pins, blocked_frame) is some(from) {
    pin = Wish.pin(shot.pins[from])
    if nudged(pin, from, swaps, stock, shot) is some(to) { found.push(pin.moved(from, to)) }
  }

  found
}

pub spec fn is_way_out(change: Change, faces: [Face], stock: Stock, shot: Shot) -> Bool {
  opaque
  change.applied_to(shot) returns _ and has_sequence(faces, stock, change.applied_to(shot))
}

pub spec fn has_sequence(faces: [Face], stock: Stock, shot: Shot) -> Bool {
  opaque
  any ids: List<Int> { keeps_rules(faces, stock, shot, ids) }
}

// Whether a lookalike gives a sequence in this face's place. That's a face with the same mouth,
// and within 3.0 mm of it.
pub spec fn has_lookalike(
  place: Place,
  chosen: FaceId,
  faces: [Face],
  stock: Stock,
  shot: Shot,
) -> Bool {
  opaque
  pose = faces[chosen].pose
  any id: FaceId {
    id < faces.size
      and faces[id].pose.mouth() == pose.mouth()
      and step(faces[id].pose, pose) <= 30
      and is_way_out(place.changed_to(id), faces, stock, shot)
  }
}

// A mouth or a pin that's changed is the one that's named, and it doesn't land on or cross another.
pub spec fn spares_the_rest(change: Change, shot: Shot) -> Bool {
  match change {
    :drop_mouth(frame, mouth) => shot.mouths.get(frame) == mouth
    :move_mouth(from, to, mouth) => shot.mouths.get(from) == mouth and is_clear(from, to, shot)
    :move_pin(from, to, id) => shot.pins.get(from) == id and is_clear(from, to, shot)
    :repin(frame, _) | :unpin(frame) => shot.pins.has(frame)
    else => true
  }
}

pub spec fn is_clear(from: Int, to: Int, shot: Shot) -> Bool {
  every other: Frame {
    if shot.mouths.has(other) or shot.pins.has(other) {
      other == from or (other < from and other < to) or (other > from and other > to)
    }
  }
}

fn works(change: Change, swaps: Swaps, stock: Stock, shot: Shot) -> Bool {
  proved require shot.is_in(swaps.faces) and names_only(swaps.faces, change)
  claim never panics
  claim result == is_way_out(change, swaps.faces, stock, shot)

  changed = change.applied_to(shot)
  if changed.step_limit == swaps.limit { return search.is_possible(swaps, stock, changed) }
  search.is_possible(Swaps(swaps.faces, changed.step_limit), stock, changed)
}

fn those_that_work(changes: [Change], swaps: Swaps, stock: Stock, shot: Shot) -> List<Change> {
  proved require shot.is_in(swaps.faces)
    and every change in changes { names_only(swaps.faces, change) }
  claim never panics
  claim every change in result {
    changes.has(change) and is_way_out(change, swaps.faces, stock, shot)
  }

  claim every change in changes {
    if is_way_out(change, swaps.faces, stock, shot) { result.has(change) }
  }

  changes.filter(change => works(change, swaps, stock, shot))
}

// The changes that remove whatever is in the way. They're offered as a start if nothing is enough.
fn direct_changes(swaps: Swaps, stock: Stock, shot: Shot, blocked: Blockage) -> List<Change> {
  proved require shot.is_in(swaps.faces)
  claim never panics
  claim every change in result {
    is_fair(change, shot, blocked.frame(shot)) and names_only(swaps.faces, change)
  }

  claim every frame, _ in shot.pins {
    if is_blamed(frame, shot.pins, blocked.frame(shot)) { result.has(:unpin(frame)) }
  }

  claim if blockage.is_true_of(blocked, swaps.faces, stock, shot) {
    offers_drop(result, swaps.faces, stock, shot, blocked.frame(shot))
  }

  claim if blocked is :ends_clash | :face_out(0, _, _)
      and has_lookalike(:starting, shot.start, swaps.faces, stock, shot) {
    any change in result { is_way_out(change, swaps.faces, stock, shot) }
  }

  claim if blocked is :ends_clash | :face_out(1.., _, _)
      and has_lookalike(:ending, shot.end, swaps.faces, stock, shot) {
    any change in result { is_way_out(change, swaps.faces, stock, shot) }
  }

  proof no_drop_helps(blocked, swaps.faces, stock, shot)
  changes: List<Change?> = match blocked {
    :face_out(0, _, _) => [lookalike_change(:starting, shot.start, swaps, stock, shot)]
    :face_out(_, _, _) => [lookalike_change(:ending, shot.end, swaps, stock, shot)]
    :ends_clash => [
      lookalike_change(:starting, shot.start, swaps, stock, shot),
      lookalike_change(:ending, shot.end, swaps, stock, shot),
    ]
    :bad_pin(_, _, fault) if fault is not :lacks(_) => []
    else => [
      to_blame(shot.mouths, blocked.frame(shot))
        .map(frame => Change.drop_mouth(frame, shot.mouths[frame])),
    ]
  }

  unpinning = to_blame(shot.pins, blocked.frame(shot)).map(frame => Change.unpin(frame))
  (changes + [unpinning]).filter_map(change => change)
}

// Unlike an end's, the blamed pin's lookalike is only offered if it gives a sequence.
fn pin_lookalike(swaps: Swaps, stock: Stock, shot: Shot, blocked_frame: Int) -> List<Change> {
  proved require shot.is_in(swaps.faces)
  claim never panics
  claim every change in result {
    change is not :unpin(_)
      and is_fair(change, shot, blocked_frame)
      and is_way_out(change, swaps.faces, stock, shot)
  }

  claim offers_lookalike(result, swaps.faces, stock, shot, blocked_frame)

  frame = to_blame(shot.pins, blocked_frame) else return []

  if is_usable(shot.pins[frame], swaps.faces, stock, shot) { return [] }
  change = lookalike_change(:pinned(frame), shot.pins[frame], swaps, stock, shot) else return []
  if works(change, swaps, stock, shot) { [change] } else { [] }
}

// Whether a face is in its box, and in paint that goes with the shot's ends and pins.
fn is_usable(id: Int, faces: [Face], stock: Stock, shot: Shot) -> Bool {
  require shot.is_in(faces) and 0 <= id < faces.size
  claim result == suits(id, faces, stock, shot)

  batch = faces[id].batch
  not stock.is_out(id)
    and not stock.clashes(batch, faces[shot.start].batch)
    and not stock.clashes(batch, faces[shot.end].batch)
    and shot.pins.all((_, pinned) => not stock.clashes(batch, faces[pinned].batch))
}

// Replaces a face by the closest lookalike that gives a sequence, or failing that by the closest.
fn lookalike_change(
  place: Place,
  chosen: FaceId,
  swaps: Swaps,
  stock: Stock,
  shot: Shot,
) -> Change? {
  require shot.is_in(swaps.faces) and chosen < swaps.faces.size
  claim never panics
  claim if result is some(change) {
    names_only(swaps.faces, change) and puts_a_face_in(place, change)
  }

  claim if has_lookalike(place, chosen, swaps.faces, stock, shot) {
    result is some(change) and is_way_out(change, swaps.faces, stock, shot)
  }

  (faces, face) = (swaps.faces, swaps.faces[chosen])
  usable = candidates(place, face.pose.mouth(), faces, stock, shot)

  // The closest nearly always works, which saves a search for each of the others.
  closest = try usable.min_by(id => step(faces[id].pose, face.pose))
  if works(place.changed_to(closest), swaps, stock, shot) { return place.changed_to(closest) }
  lookalikes = usable.filter(id => step(faces[id].pose, face.pose) <= lookalike_reach)
  prove if has_lookalike(place, chosen, faces, stock, shot) {
    any id in lookalikes { is_way_out(place.changed_to(id), faces, stock, shot) }
  }

  place.changed_to(closest_that_works(lookalikes, place, chosen, swaps, stock, shot) else closest)
}

fn closest_that_works(
  ids: [FaceId],
  place: Place,
  chosen: FaceId,
  swaps: Swaps,
  stock: Stock,
  shot: Shot,
) -> FaceId? {
  proved require shot.is_in(swaps.faces) and chosen < swaps.faces.size
  proved require every id in ids { id < swaps.faces.size }
  claim never panics
  claim if result is some(id) {
    id < swaps.faces.size and is_way_out(place.changed_to(id), swaps.faces, stock, shot)
  } else {
    every id in ids {
      not is_way_out(place.changed_to(id), swaps.faces, stock, shot)
    }
  }

  closest_first = ids.sorted_by(id => step(swaps.faces[id].pose, swaps.faces[chosen].pose))
  for id in closest_first {
    if works(place.changed_to(id), swaps, stock, shot) { return id }
  }

  none
}

// The faces with a mouth that could go in a place, if the size of the steps didn't matter.
fn candidates(place: Place, mouth: Mouth, faces: [Face], stock: Stock, shot: Shot) -> List<FaceId> {
  proved require shot.is_in(faces)
  claim never panics
  claim every id in result { id < faces.size }
  claim every id: FaceId {
    if id < faces.size
        and faces[id].pose.mouth() == mouth
        and is_way_out(place.changed_to(id), faces, stock, shot) {
      result.has(id)
    }
  }

  var found = List<FaceId>()
  for id in 0..min(faces.size, library.face_count) {
    if faces[id].pose.mouth() == mouth and could_go(id, place, faces, stock, shot) {
      found.push(id)
    }
  }

  found
}

fn could_go(id: FaceId, place: Place, faces: [Face], stock: Stock, shot: Shot) -> Bool {
  proved require shot.is_in(faces) and id < faces.size
  claim never panics
  claim if is_way_out(place.changed_to(id), faces, stock, shot) { result }

  changed = place.changed_to(id).applied_to(shot)

  prove if place is :pinned(frame) { changed.pins.get(frame) == id }
  is_usable(id, faces, stock, changed)
}

// The frame of the mouth or the pin that's on the blocked frame, or else of the last one before it.
fn to_blame<T>(wishes: Map<Frame, T>, blocked_frame: Int) -> Frame? {
  claim every frame, _ in wishes { is_blamed(frame, wishes, blocked_frame) == (result == frame) }
  claim if result is some(frame) { wishes.has(frame) }

  wishes.keys().filter(frame => frame <= blocked_frame).max()
}

// The frame that a mouth or a pin can best be moved to.
fn nudged(wish: Wish, from: Frame, swaps: Swaps, stock: Stock, shot: Shot) -> Frame? {
  proved require shot.is_in(swaps.faces) and if wish is :pin(id) { id < swaps.faces.size }
  claim never panics
  claim if result is some(to) { is_good_move(wish, from, to, swaps.faces, stock, shot) }
  claim every to: Frame {
    if is_good_move(wish, from, to, swaps.faces, stock, shot) {
      result is some(best) and is_as_near(best, to, from)
    }
  }

  for at, nudge in nudges {
    invariant every to: Frame {
      if nudges[..at].has(to - from) { not is_good_move(wish, from, to, swaps.faces, stock, shot) }
    }

    to = Frame.of(from + nudge) else continue
    if 0 < to < shot.frames - 1
        and has_room(from, to, shot)
        and works(wish.moved(from, to), swaps, stock, shot) {
      return to
    }
  }

  none
}

// Crossing another mouth or pin would change the word that's spoken, or the order of the moods.
fn has_room(from: Frame, to: Frame, shot: Shot) -> Bool {
  claim result == is_clear(from, to, shot)

  not shot.mouths.any((other, _) => other != from and min(from, to) <= other <= max(from, to))
    and not shot.pins.any((other, _) => other != from and min(from, to) <= other <= max(from, to))
}

// The fewest frames that would do, and the smallest steps, or failing those a change to both.
fn room_changes(swaps: Swaps, stock: Stock, shot: Shot) -> List<Change> {
  proved require shot.is_in(swaps.faces)
  claim never panics
  claim every change in result {
    change is :more_room(_, _) and is_way_out(change, swaps.faces, stock, shot)
  }

  claim offers_fewest_frames(result, swaps.faces, stock, shot)
  claim offers_lowest_limit(result, swaps.faces, stock, shot)
  claim offers_some_room(result, swaps.faces, stock, shot)

  looser = List.filled_by((loosest_limit - shot.step_limit) / limit_notch, n => {
    Change.more_room(shot.frames, shot.step_limit + (n + 1) * limit_notch)
  })

  prove every notch: StepLimit {
    if notch > shot.step_limit {
      looser[(notch - shot.step_limit) / limit_notch - 1] == :more_room(shot.frames, notch)
    }
  }

  var single = List<Change>()
  if first_that_works(longer(shot, shot.step_limit), swaps, stock, shot) is some(change) {
    single.push(change)
  }

  if first_that_works(looser, swaps, stock, shot) is some(change) { single.push(change) }
  if not single.is_empty() { return single }
  both = more_of_both(swaps, stock, shot)
  prove every frames: FrameCount {
    every notch: StepLimit {
      if frames >= shot.frames
          and notch >= shot.step_limit
          and (frames > shot.frames or notch > shot.step_limit)
          and is_way_out(Change.more_room(frames, notch), swaps.faces, stock, shot) {
        frames > shot.frames and notch > shot.step_limit and both is not none
      }
    }
  }

  if both is some(change) { [change] } else { [] }
}

fn more_of_both(swaps: Swaps, stock: Stock, shot: Shot) -> Change? {
  proved require shot.is_in(swaps.faces)
  claim never panics
  claim if result is some(change) {
    change is :more_room(_, _) and is_way_out(change, swaps.faces, stock, shot)
  } else {
    every frames: FrameCount {
      every notch: StepLimit {
        if frames > shot.frames and notch > shot.step_limit {
          not is_way_out(Change.more_room(frames, notch), swaps.faces, stock, shot)
        }
      }
    }
  }

  prove every frames: FrameCount {
    every notch: StepLimit {
      if is_way_out(Change.more_room(frames, notch), swaps.faces, stock, shot) {
        is_way_out(Change.more_room(frames, loosest_limit), swaps.faces, stock, shot)
      }
    }
  } by {
    more_room_never_hurts(
      swaps.faces,
      stock,
      shot,
      :more_room(frames, notch),
      :more_room(frames, loosest_limit),
    )
  }

  for limit in fallback_limits {
    if limit <= shot.step_limit { continue }
    if first_that_works(longer(shot, limit), Swaps(swaps.faces, limit), stock, shot) is some(both) {
      return both
    }
  }

  none
}

fn longer(shot: Shot, limit: StepLimit) -> List<Change> {
  claim every frames: FrameCount {
    if frames > shot.frames {
      result.has(:more_room(frames, limit))
        and result[frames - shot.frames - 1] == :more_room(frames, limit)
    }
  }

  List.filled_by(most_frames - shot.frames, n => Change.more_room(shot.frames + n + 1, limit))
}

// More room never hurts, since a face can be held. So the list can be searched by halves.
fn first_that_works(by_room: [Change], swaps: Swaps, stock: Stock, shot: Shot) -> Change? {
  proved require shot.is_in(swaps.faces)
  proved require every later in 0..by_room.size {
    every earlier in 0..=later { has_no_more_room(by_room[earlier], by_room[later]) }
  }

  claim if result is some(change) {
    by_room.has(change) and is_way_out(change, swaps.faces, stock, shot)
  }

  claim every change in by_room {
    if is_way_out(change, swaps.faces, stock, shot) {
      result is some(first) and has_no_more_room(first, change)
    }
  }

  prove every tight in by_room {
    every roomy in by_room {
      if has_no_more_room(tight, roomy) and is_way_out(tight, swaps.faces, stock, shot) {
        is_way_out(roomy, swaps.faces, stock, shot)
      }
    }
  } by {
    more_room_never_hurts(swaps.faces, stock, shot, tight, roomy)
  }

  by_room.get(by_room.partition_point(change => not works(change, swaps, stock, shot)))
}
