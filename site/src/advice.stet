// Suggests small changes that get a blocked shot going, by searching with each one made.
import ./blockage { Blockage }
import ./face { Face, Mouth, step }
import ./library { FaceId }
import ./rules { keeps_rules }
import ./search
import ./shot { Frame, FrameCount, Shot, StepLimit, limit_notch, loosest_limit, most_frames }
import ./stock { Stock }
import ./swaps { Swaps }

// A mouth that's moved further than this would no longer match the dialogue.
const nudges = [1, -1, 2, -2, 3, -3]

// When more frames and larger steps are both needed, these limits are tried.
const fallback_limits = [40, 60, loosest_limit]

pub type Change =
  | retime(frames: FrameCount, step_limit: StepLimit)
  | move_mouth(from: Frame, to: Frame, mouth: Mouth)
  | drop_mouth(frame: Frame, mouth: Mouth)
  | start_on(FaceId)
  | end_on(FaceId)

pub fn Change.applied_to(self, shot: Shot) -> Shot {
  // A change does what its button says, and leaves the rest of the shot alone.
  claim result.start == if self is :start_on(id) { id } else { shot.start }
  claim result.end == if self is :end_on(id) { id } else { shot.end }
  claim if self is :retime(frames, step_limit) {
    result.frames == frames and result.step_limit == step_limit
  } else {
    result.frames == shot.frames and result.step_limit == shot.step_limit
  }

  claim every frame: Frame {
    result.mouths.get(frame) == match self {
      :move_mouth(_, to, mouth) if to == frame => some(mouth)
      :move_mouth(from, _, _) | :drop_mouth(from, _) if from == frame => none
      else => shot.mouths.get(frame)
    }
  }

  var changed = shot
  match self {
    :retime(frames, step_limit) => (changed.frames, changed.step_limit) = (frames, step_limit)
    :move_mouth(from, to, mouth) => {
      changed.set_mouth(from, none)
      changed.set_mouth(to, mouth)
    }
    :drop_mouth(frame, _) => changed.set_mouth(frame, none)
    :start_on(id) => changed.start = id
    :end_on(id) => changed.end = id
  }

  changed
}

pub data Advice {
  changes: List<Change>,
  // Whether each change gives a sequence. If not, the shot has something else wrong with it too.
  is_enough: Bool,
}

pub fn advise(faces: [Face], stock: Stock, shot: Shot, blocked: Blockage) -> Advice {
  require shot.start < faces.size and shot.end < faces.size
  require every at, face in faces { face.id == at }
  claim never panics
  claim terminates
  claim if result.is_enough { not result.changes.is_empty() }
  claim every change in result.changes {
    has_sequence(faces, stock, change.applied_to(shot)) == result.is_enough
  }

  claim every change in result.changes { spares_other_mouths(change, shot) }

  // If an end is in the way, and any face that's like it would do, she's promised a sequence.
  claim every id: FaceId {
    if (blocked is :ends_clash | :face_out(0, _, _))
        and can_stand_in(faces, id, shot.start)
        and has_sequence(faces, stock, Change.start_on(id).applied_to(shot)) {
      result.is_enough
    }
  }

  claim every id: FaceId {
    if (blocked is :ends_clash | :face_out(1.., _, _))
        and can_stand_in(faces, id, shot.end)
        and has_sequence(faces, stock, Change.end_on(id).applied_to(shot)) {
      result.is_enough
    }
  }

  swaps = Swaps(faces, shot.step_limit)
  direct = direct_changes(faces, stock, shot, blocked)
  var changes = List<Change>()
  if blocked is :gap(_) | :mouth_past_end(_, _) | :wrong_mouth(_, _) {
    changes.append(retimings(swaps, stock, shot))
    if nudged_mouth(swaps, stock, shot, blocked.frame(shot)) is some(nudge) { changes.push(nudge) }
  }

  changes.append(direct.filter(change => works(change, swaps, stock, shot)))
  if changes.is_empty() { return Advice { changes: direct, is_enough: false } }
  Advice { changes, is_enough: true }
}

pub spec fn has_sequence(faces: [Face], stock: Stock, shot: Shot) -> Bool {
  any ids: List<Int> { keeps_rules(faces, stock, shot, ids) }
}

// Whether a face has the same mouth as another, and is within 3.0 mm of it.
pub spec fn can_stand_in(faces: [Face], id: Int, other: Int) -> Bool {
  0 <= id < faces.size
    and faces[id].pose.mouth() == faces[other].pose.mouth()
    and step(faces[id].pose, faces[other].pose) <= 30
}

// A mouth that's moved or dropped is the one that's named, and it doesn't land on or cross another.
pub spec fn spares_other_mouths(change: Change, shot: Shot) -> Bool {
  match change {
    :drop_mouth(frame, mouth) => shot.mouths.get(frame) == mouth
    :move_mouth(from, to, mouth) => shot.mouths.get(from) == mouth
      and every other, _ in shot.mouths {
        other == from or (other < from and other < to) or (other > from and other > to)
      }
    else => true
  }
}

fn works(change: Change, swaps: Swaps, stock: Stock, shot: Shot) -> Bool {
  claim result == has_sequence(swaps.faces, stock, change.applied_to(shot))

  changed = change.applied_to(shot)
  if changed.step_limit == swaps.limit { return search.is_possible(swaps, stock, changed) }
  search.is_possible(Swaps(swaps.faces, changed.step_limit), stock, changed)
}

// The changes that remove whatever is in the way.
fn direct_changes(faces: [Face], stock: Stock, shot: Shot, blocked: Blockage) -> List<Change> {
  claim every change in result { spares_other_mouths(change, shot) }

  (start, end) = (faces[shot.start], faces[shot.end])
  new_start = lookalike(faces, stock, start, beside: end).map(id => Change.start_on(id))
  new_end = lookalike(faces, stock, end, beside: start).map(id => Change.end_on(id))
  changes: List<Change?> = match blocked {
    :face_out(0, _, _) => [new_start]
    :face_out(_, _, _) => [new_end]
    :ends_clash => [new_start, new_end]
    else => [
      mouth_to_blame(shot, blocked.frame(shot))
        .map(((frame, mouth)) => Change.drop_mouth(frame, mouth)),
    ]
  }

  changes.filter_map(change => change)
}

// The closest face with the same mouth that's in its box, and that matches the shot's other end.
fn lookalike(faces: [Face], stock: Stock, face: Face, beside: Face) -> FaceId? {
  usable = faces.filter(other => {
    other.pose.mouth() == face.pose.mouth()
      and not stock.is_out(other.id)
      and not stock.clashes(other.batch, beside.batch)
  })

  FaceId.of((try usable.min_by(other => step(other.pose, face.pose))).id)
}

// The mouth that's required on the blocked frame, or else the last one before it.
fn mouth_to_blame(shot: Shot, blocked_frame: Int) -> (Frame, Mouth)? {
  frame = try shot.mouths.keys().filter(frame => frame <= blocked_frame).max()
  (frame, shot.mouths[frame])
}

fn nudged_mouth(swaps: Swaps, stock: Stock, shot: Shot, blocked_frame: Int) -> Change? {
  claim if result is some(change) {
    has_sequence(swaps.faces, stock, change.applied_to(shot)) and spares_other_mouths(change, shot)
  }

  (from, mouth) = try mouth_to_blame(shot, blocked_frame)
  for nudge in nudges {
    to = Frame.of(from + nudge) else continue

    // Crossing another mouth would change the word that's spoken.
    if shot.mouths.any((other, _) => other != from and min(from, to) <= other <= max(from, to)) {
      continue
    }

    change = Change.move_mouth(from, to, mouth)
    if 0 < to < shot.frames - 1 and works(change, swaps, stock, shot) { return change }
  }

  none
}

// The fewest frames that would do, and the smallest steps, or failing those a change to both.
fn retimings(swaps: Swaps, stock: Stock, shot: Shot) -> List<Change> {
  claim every change in result {
    change is :retime(_, _) and has_sequence(swaps.faces, stock, change.applied_to(shot))
  }

  looser = List.filled_by((loosest_limit - shot.step_limit).ceil_div(limit_notch), n => {
    Change.retime(shot.frames, min(shot.step_limit + (n + 1) * limit_notch, loosest_limit))
  })

  single = [longer(shot, shot.step_limit), looser].filter_map(
    changes => first_that_works(changes, swaps, stock, shot)
  )
  if not single.is_empty() { return single }
  for limit in fallback_limits {
    if limit <= shot.step_limit { continue }
    if first_that_works(longer(shot, limit), Swaps(swaps.faces, limit), stock, shot) is some(both) {
      return [both]
    }
  }

  []
}

fn longer(shot: Shot, limit: StepLimit) -> List<Change> {
  List.filled_by(most_frames - shot.frames, n => Change.retime(shot.frames + n + 1, limit))
}

// More room never hurts, since a face can be held. So the list can be searched by halves.
fn first_that_works(by_room: [Change], swaps: Swaps, stock: Stock, shot: Shot) -> Change? {
  claim if result is some(change) {
    by_room.has(change) and has_sequence(swaps.faces, stock, change.applied_to(shot))
  }

  by_room.get(by_room.partition_point(change => not works(change, swaps, stock, shot)))
}
