// Suggests small changes that get a blocked shot going, by searching with each one made.
import ./blockage { Blockage }
import ./face { Face, Mouth, step }
import ./library { FaceId }
import ./rules { keeps_rules }
import ./search
import ./shot { Frame, FrameCount, Shot, StepLimit, limit_notch, loosest_limit, most_frames }
import ./stock { Stock }
import ./swaps { Swaps }

part proofs/advice

// A mouth that's moved further than this would no longer match the dialogue.
const nudges = [1, -1, 2, -2, 3, -3]

// A face that's further than this from an end would change the expression.
const lookalike_reach = 30

// When more frames and larger steps are both needed, these limits are tried.
const fallback_limits = [40, 60, loosest_limit]

pub type Change =
  | retime(frames: FrameCount, step_limit: StepLimit)
  | move_mouth(from: Frame, to: Frame, mouth: Mouth)
  | drop_mouth(frame: Frame, mouth: Mouth)
  | start_on(FaceId)
  | end_on(FaceId)

pub fn Change.applied_to(self, shot: Shot) -> Shot {
  // A change does what its button says, and leaves the rest of the shot alone.
  claim result.start == if self is :start_on(id) { id } else { shot.start }
  claim result.end == if self is :end_on(id) { id } else { shot.end }
  claim if self is :retime(frames, step_limit) {
    result.frames == frames and result.step_limit == step_limit
  } else {
    result.frames == shot.frames and result.step_limit == shot.step_limit
  }

  claim every frame: Frame {
    result.mouths.get(frame) == match self {
      :move_mouth(_, to, mouth) if to == frame => some(mouth)
      :move_mouth(from, _, _) | :drop_mouth(from, _) if from == frame => none
      else => shot.mouths.get(frame)
    }
  }

  var changed = shot
  match self {
    :retime(frames, step_limit) => (changed.frames, changed.step_limit) = (frames, step_limit)
    :move_mouth(from, to, mouth) => {
      changed.set_mouth(from, none)
      changed.set_mouth(to, mouth)
    }
    :drop_mouth(frame, _) => changed.set_mouth(frame, none)
    :start_on(id) => changed.start = id
    :end_on(id) => changed.end = id
  }

  changed
}

pub type End = starting | ending

fn End.changed_to(self, id: FaceId) -> Change {
  if self == :starting { :start_on(id) } else { :end_on(id) }
}

pub data Advice {
  changes: List<Change>,
  // Whether each change gives a sequence. If not, the shot has something else wrong with it too.
  is_enough: Bool,
}

pub fn advise(faces: [Face], stock: Stock, shot: Shot, blocked: Blockage) -> Advice {
  require shot.is_in(faces)
  claim never panics
  claim terminates
  claim if result.is_enough { not result.changes.is_empty() }
  claim every change in result.changes {
    has_sequence(faces, stock, change.applied_to(shot)) == result.is_enough
  }

  claim every change in result.changes { spares_other_mouths(change, shot) }
  claim every change in result.changes { is_short_if_a_move(change, shot) }

  // No way out of a blocked shot is hidden, and each is offered at its smallest.
  spec is_blocked = blockage.is_true_of(blocked, faces, stock, shot)
  claim if is_blocked { offers_fewest_frames(result.changes, faces, stock, shot) }
  claim if is_blocked { offers_lowest_limit(result.changes, faces, stock, shot) }
  claim if is_blocked { offers_some_retiming(result.changes, faces, stock, shot) }
  claim if is_blocked {
    offers_shortest_move(result.changes, faces, stock, shot, blocked.frame(shot))
  }

  claim if is_blocked {
    offers_drop(result.changes, faces, stock, shot, blocked.frame(shot))
  }

  // If an end is in the way, and any face that's like it would do, she's promised a sequence.
  claim if blocked is :ends_clash | :face_out(0, _, _) {
    if has_stand_in(:starting, faces, stock, shot) { result.is_enough }
  }

  claim if blocked is :ends_clash | :face_out(1.., _, _) {
    if has_stand_in(:ending, faces, stock, shot) { result.is_enough }
  }

  swaps = Swaps(faces, shot.step_limit)
  direct = direct_changes(swaps, stock, shot, blocked)
  var changes = List<Change>()

  // Only another face gets round an end that's out, or in the wrong paint.
  if blocked is not :face_out(_, _, _) | :ends_clash {
    changes.append(retimings(swaps, stock, shot))
    if nudged_mouth(swaps, stock, shot, blocked.frame(shot)) is some(nudge) { changes.push(nudge) }
  }

  changes.append(direct.filter(change => works(change, swaps, stock, shot)))
  if changes.is_empty() { return Advice { changes: direct, is_enough: false } }
  Advice { changes, is_enough: true }
}

pub spec fn has_sequence(faces: [Face], stock: Stock, shot: Shot) -> Bool {
  any ids: List<Int> { keeps_rules(faces, stock, shot, ids) }
}

// Whether some face with this end's mouth, and within 3.0 mm of it, gives a sequence in its place.
pub spec fn has_stand_in(end: End, faces: [Face], stock: Stock, shot: Shot) -> Bool {
  pose = faces[if end == :starting { shot.start } else { shot.end }].pose
  any id: FaceId {
    change: Change = if end == :starting { :start_on(id) } else { :end_on(id) }
    id < faces.size
      and faces[id].pose.mouth() == pose.mouth()
      and step(faces[id].pose, pose) <= 30
      and has_sequence(faces, stock, change.applied_to(shot))
  }
}

// A mouth that's moved or dropped is the one that's named, and it doesn't land on or cross another.
pub spec fn spares_other_mouths(change: Change, shot: Shot) -> Bool {
  match change {
    :drop_mouth(frame, mouth) => shot.mouths.get(frame) == mouth
    :move_mouth(from, to, mouth) => shot.mouths.get(from) == mouth
      and every other, _ in shot.mouths {
        other == from or (other < from and other < to) or (other > from and other > to)
      }
    else => true
  }
}

fn works(change: Change, swaps: Swaps, stock: Stock, shot: Shot) -> Bool {
  claim result == has_sequence(swaps.faces, stock, change.applied_to(shot))

  changed = change.applied_to(shot)
  if changed.step_limit == swaps.limit { return search.is_possible(swaps, stock, changed) }
  search.is_possible(Swaps(swaps.faces, changed.step_limit), stock, changed)
}

// The changes that remove whatever is in the way.
fn direct_changes(swaps: Swaps, stock: Stock, shot: Shot, blocked: Blockage) -> List<Change> {
  claim every change in result {
    spares_other_mouths(change, shot) and change is not :move_mouth(_, _, _)
  }

  claim blocked is :face_out(_, _, _) | :ends_clash or every frame, mouth in shot.mouths {
    if is_blamed(frame, shot, blocked.frame(shot)) { result.has(:drop_mouth(frame, mouth)) }
  }

  changes: List<Change?> = match blocked {
    :face_out(0, _, _) => [stand_in(:starting, swaps, stock, shot)]
    :face_out(_, _, _) => [stand_in(:ending, swaps, stock, shot)]
    :ends_clash => [stand_in(:starting, swaps, stock, shot), stand_in(:ending, swaps, stock, shot)]
    else => [
      mouth_to_blame(shot, blocked.frame(shot))
        .map(((frame, mouth)) => Change.drop_mouth(frame, mouth)),
    ]
  }

  changes.filter_map(change => change)
}

// Replaces one end by the closest lookalike that gives a sequence, or failing that by the closest.
fn stand_in(end: End, swaps: Swaps, stock: Stock, shot: Shot) -> Change? {
  require shot.is_in(swaps.faces)
  claim never panics
  claim result is none or (result is some(:start_on(id) | :end_on(id)) and id < swaps.faces.size)
  claim if has_stand_in(end, swaps.faces, stock, shot) {
    result is some(change) and has_sequence(swaps.faces, stock, change.applied_to(shot))
  }

  faces = swaps.faces
  (face, beside) = match end {
    :starting => (faces[shot.start], faces[shot.end])
    :ending => (faces[shot.end], faces[shot.start])
  }

  usable = List<FaceId>.filled_by(min(faces.size, library.face_count), id => id).filter(id => {
    faces[id].pose.mouth() == face.pose.mouth()
      and not stock.is_out(id)
      and not stock.clashes(faces[id].batch, beside.batch)
  })

  prove every id: FaceId {
    if id < faces.size
        and faces[id].pose.mouth() == face.pose.mouth()
        and has_sequence(faces, stock, end.changed_to(id).applied_to(shot)) {
      not stock.is_out(id) and not stock.clashes(faces[id].batch, beside.batch) and usable.has(id)
    }
  }

  // The closest nearly always works, which saves a search for each of the others.
  closest = try usable.min_by(id => step(faces[id].pose, face.pose))
  if works(end.changed_to(closest), swaps, stock, shot) { return end.changed_to(closest) }
  working = usable.filter(id => {
    step(faces[id].pose, face.pose) <= lookalike_reach
      and works(end.changed_to(id), swaps, stock, shot)
  })

  prove every id in working {
    has_sequence(faces, stock, end.changed_to(id).applied_to(shot))
  }

  prove if has_stand_in(end, faces, stock, shot) { not working.is_empty() }
  end.changed_to(working.min_by(id => step(faces[id].pose, face.pose)) else closest)
}

// The mouth that's required on the blocked frame, or else the last one before it.
fn mouth_to_blame(shot: Shot, blocked_frame: Int) -> (Frame, Mouth)? {
  claim every frame, mouth in shot.mouths {
    is_blamed(frame, shot, blocked_frame) == (result == some((frame, mouth)))
  }

  frame = try shot.mouths.keys().filter(frame => frame <= blocked_frame).max()
  (frame, shot.mouths[frame])
}

fn nudged_mouth(swaps: Swaps, stock: Stock, shot: Shot, blocked_frame: Int) -> Change? {
  claim if result is some(change) {
    has_sequence(swaps.faces, stock, change.applied_to(shot))
      and spares_other_mouths(change, shot)
      and is_short_if_a_move(change, shot)
  }

  claim offers_shortest_move(
    if result is some(change) { [change] } else { [] },
    swaps.faces,
    stock,
    shot,
    blocked_frame,
  )

  (from, mouth) = try mouth_to_blame(shot, blocked_frame)
  for nudge in nudges {
    to = Frame.of(from + nudge) else continue

    // Crossing another mouth would change the word that's spoken.
    if shot.mouths.any((other, _) => other != from and min(from, to) <= other <= max(from, to)) {
      continue
    }

    change = Change.move_mouth(from, to, mouth)
    if 0 < to < shot.frames - 1 and works(change, swaps, stock, shot) { return change }
  }

  none
}

// The fewest frames that would do, and the smallest steps, or failing those a change to both.
fn retimings(swaps: Swaps, stock: Stock, shot: Shot) -> List<Change> {
  claim every change in result {
    change is :retime(_, _) and has_sequence(swaps.faces, stock, change.applied_to(shot))
  }

  claim offers_fewest_frames(result, swaps.faces, stock, shot)
  claim offers_lowest_limit(result, swaps.faces, stock, shot)
  claim offers_some_retiming(result, swaps.faces, stock, shot)

  looser = List.filled_by((loosest_limit - shot.step_limit) / limit_notch, n => {
    Change.retime(shot.frames, shot.step_limit + (n + 1) * limit_notch)
  })

  prove every notch: StepLimit {
    if notch > shot.step_limit {
      looser[(notch - shot.step_limit) / limit_notch - 1] == :retime(shot.frames, notch)
    }
  }

  var single = List<Change>()
  if first_that_works(longer(shot, shot.step_limit), swaps, stock, shot) is some(change) {
    single.push(change)
  }

  if first_that_works(looser, swaps, stock, shot) is some(change) { single.push(change) }
  if not single.is_empty() { return single }
  for limit in fallback_limits {
    if limit <= shot.step_limit { continue }
    if first_that_works(longer(shot, limit), Swaps(swaps.faces, limit), stock, shot) is some(both) {
      return [both]
    }
  }

  []
}

fn longer(shot: Shot, limit: StepLimit) -> List<Change> {
  claim every frames: FrameCount {
    if frames > shot.frames {
      result.has(:retime(frames, limit))
        and result[frames - shot.frames - 1] == :retime(frames, limit)
    }
  }

  List.filled_by(most_frames - shot.frames, n => Change.retime(shot.frames + n + 1, limit))
}

// More room never hurts, since a face can be held. So the list can be searched by halves.
fn first_that_works(by_room: [Change], swaps: Swaps, stock: Stock, shot: Shot) -> Change? {
  proved require every later in 0..by_room.size {
    every earlier in 0..=later { has_no_more_room(by_room[earlier], by_room[later]) }
  }

  claim if result is some(change) {
    by_room.has(change) and has_sequence(swaps.faces, stock, change.applied_to(shot))
  }

  claim every change in by_room {
    if has_sequence(swaps.faces, stock, change.applied_to(shot)) {
      result is some(first) and has_no_more_room(first, change)
    }
  }

  prove every tight in by_room {
    every roomy in by_room {
      if has_no_more_room(tight, roomy)
          and has_sequence(swaps.faces, stock, tight.applied_to(shot)) {
        has_sequence(swaps.faces, stock, roomy.applied_to(shot))
      }
    }
  } by {
    more_room_never_hurts(swaps.faces, stock, shot, tight, roomy)
  }

  by_room.get(by_room.partition_point(change => not works(change, swaps, stock, shot)))
}
