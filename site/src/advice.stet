// Suggests small changes that get a blocked shot going, by searching with each one made. This
// file puts the offers together, and those in advice/ each find one kind.
import ./blockage { Blockage }
import ./change { Change }
import ./face { Face, Mouth, step }
import ./feasibility
import ./library { FaceId }
import ./rules { keeps_rules }
import ./shot { Frame, FrameCount, Shot, StepLimit, limit_notch, loosest_limit, most_frames }
import ./steps { Steps }
import ./stock { Stock }

part advice/room, advice/moves, advice/lookalikes, advice/unpinning
part advice/promises, proofs/advice

pub data Advice {
  changes: List<Change>,
  // Whether each change gives a sequence. If not, none of them does, though one that the advice
  // doesn't try, such as "Retime…", still may.
  is_enough: Bool,
}

pub fn advise(faces: [Face], stock: Stock, shot: Shot, blocked: Blockage) -> Advice {
  require shot.is_in(faces)
  claim never panics
  claim terminates
  claim if result.is_enough { not result.changes.is_empty() }
  claim every change in result.changes {
    is_way_out(change, faces, stock, shot) == result.is_enough
  }

  claim every change in result.changes { spares_the_rest(change, shot) }
  claim every change in result.changes { is_short_if_a_move(change, shot) }

  // No way out of a blocked shot is hidden, and each is offered at its smallest.
  spec is_blocked = blockage.is_true_of(blocked, faces, stock, shot)
  claim if is_blocked { offers_fewest_frames(result.changes, faces, stock, shot) }
  claim if is_blocked { offers_lowest_limit(result.changes, faces, stock, shot) }
  claim if is_blocked { offers_some_room(result.changes, faces, stock, shot) }
  claim if is_blocked {
    offers_moves(result.changes, faces, stock, shot, blocked.frame(shot))
  }

  claim if is_blocked {
    offers_drop(result.changes, faces, stock, shot, blocked.frame(shot))
  }

  // If an end is in the way, and any lookalike of it would do, she's promised a sequence.
  claim if blocked is :ends_clash | :face_out(0, _, _) {
    if has_lookalike(:starting, shot.start, faces, stock, shot) { result.is_enough }
  }

  claim if blocked is :ends_clash | :face_out(1.., _, _) {
    if has_lookalike(:ending, shot.end, faces, stock, shot) { result.is_enough }
  }

  // Unpinning the blamed pin is offered if that's enough, and also if nothing is.
  claim every frame, _ in shot.pins {
    if is_blamed(frame, shot.pins, blocked.frame(shot)) {
      result.changes.has(:unpin(frame))
        == (not result.is_enough or is_way_out(Change.unpin(frame), faces, stock, shot))
    }
  }

  // She's never left blocked when unpinning one frame, whichever it is, would give a sequence.
  claim every frame, _ in shot.pins {
    if is_way_out(Change.unpin(frame), faces, stock, shot) { result.is_enough }
  }

  claim offers_lookalike(result.changes, faces, stock, shot, blocked.frame(shot))

  // No offer moves or replaces any pin but the blamed one. Another is unpinned only by a lone
  // offer, which is for the nearest that would do.
  claim every change in result.changes {
    spares_other_pins(change, shot, blocked.frame(shot))
      or (result.changes.size == 1
        and change is :unpin(frame)
        and is_nearest_to_unpin(frame, faces, stock, shot, blocked.frame(shot)))
  }

  steps = Steps(faces, shot.step_limit)
  direct = direct_changes(steps, stock, shot, blocked)
  roomier = room_and_moves(steps, stock, shot, blocked)
  lookalike = pin_lookalike(steps, stock, shot, blocked.frame(shot))
  working = those_that_work(direct, steps, stock, shot)
  changes = roomier + lookalike + working
  prove every change in changes { is_way_out(change, faces, stock, shot) }
  if not changes.is_empty() { return Advice { changes, is_enough: true } }
  if nearest_to_unpin(steps, stock, shot, blocked.frame(shot)) is some(frame) {
    return Advice { changes: [:unpin(frame)], is_enough: true }
  }

  Advice { changes: direct, is_enough: false }
}

// The changes that leave the shot its faces and its mouths, and give them more room.
fn room_and_moves(steps: Steps, stock: Stock, shot: Shot, blocked: Blockage) -> List<Change> {
  proved require shot.is_in(steps.faces) and steps.limit == shot.step_limit
  claim never panics
  claim every change in result {
    change is not :unpin(_)
      and is_fair(change, shot, blocked.frame(shot))
      and is_way_out(change, steps.faces, stock, shot)
  }

  claim if blockage.is_true_of(blocked, steps.faces, stock, shot) {
    offers_room(result, steps.faces, stock, shot)
      and offers_moves(result, steps.faces, stock, shot, blocked.frame(shot))
  }

  // Only another face gets round one that's out, or in the wrong paint.
  if blocked is :face_out(_, _, _) | :ends_clash | :bad_pin(_, _, :out(_) | :clash(_, _)) {
    proof only_another_face_helps(blocked, steps.faces, stock, shot)
    return []
  }

  room_changes(steps, stock, shot) + moves(steps, stock, shot, blocked.frame(shot))
}

// The changes that remove whatever is in the way. They're offered as a start if nothing is enough.
fn direct_changes(steps: Steps, stock: Stock, shot: Shot, blocked: Blockage) -> List<Change> {
  proved require shot.is_in(steps.faces)
  claim never panics
  claim every change in result {
    is_fair(change, shot, blocked.frame(shot)) and names_only(steps.faces, change)
  }

  claim every frame, _ in shot.pins {
    if is_blamed(frame, shot.pins, blocked.frame(shot)) { result.has(:unpin(frame)) }
  }

  claim if blockage.is_true_of(blocked, steps.faces, stock, shot) {
    offers_drop(result, steps.faces, stock, shot, blocked.frame(shot))
  }

  claim if blocked is :ends_clash | :face_out(0, _, _)
      and has_lookalike(:starting, shot.start, steps.faces, stock, shot) {
    any change in result { is_way_out(change, steps.faces, stock, shot) }
  }

  claim if blocked is :ends_clash | :face_out(1.., _, _)
      and has_lookalike(:ending, shot.end, steps.faces, stock, shot) {
    any change in result { is_way_out(change, steps.faces, stock, shot) }
  }

  proof no_drop_helps(blocked, steps.faces, stock, shot)
  changes: List<Change?> = match blocked {
    :face_out(0, _, _) => [lookalike_change(:starting, shot.start, steps, stock, shot)]
    :face_out(_, _, _) => [lookalike_change(:ending, shot.end, steps, stock, shot)]
    :ends_clash => [
      lookalike_change(:starting, shot.start, steps, stock, shot),
      lookalike_change(:ending, shot.end, steps, stock, shot),
    ]
    :bad_pin(_, _, fault) if fault is not :lacks(_) => []
    else => [
      to_blame(shot.mouths, blocked.frame(shot))
        .map(frame => Change.drop_mouth(frame, shot.mouths[frame])),
    ]
  }

  unpinning = to_blame(shot.pins, blocked.frame(shot)).map(frame => Change.unpin(frame))
  (changes + [unpinning]).filter_map(change => change)
}

// The frame of the mouth or the pin that's on the blocked frame, or else of the last one before it.
fn to_blame<T>(wishes: Map<Frame, T>, blocked_frame: Int) -> Frame? {
  claim every frame, _ in wishes { is_blamed(frame, wishes, blocked_frame) == (result == frame) }
  claim if result is some(frame) { wishes.has(frame) }

  wishes.keys().filter(frame => frame <= blocked_frame).max()
}

fn those_that_work(changes: [Change], steps: Steps, stock: Stock, shot: Shot) -> List<Change> {
  proved require shot.is_in(steps.faces)
    and every change in changes { names_only(steps.faces, change) }
  claim never panics
  claim every change in result {
    changes.has(change) and is_way_out(change, steps.faces, stock, shot)
  }

  claim every change in changes {
    if is_way_out(change, steps.faces, stock, shot) { result.has(change) }
  }

  changes.filter(change => works(change, steps, stock, shot))
}

fn works(change: Change, steps: Steps, stock: Stock, shot: Shot) -> Bool {
  proved require shot.is_in(steps.faces) and names_only(steps.faces, change)
  claim never panics
  claim result == is_way_out(change, steps.faces, stock, shot)

  changed = change.applied_to(shot)
  if changed.step_limit == steps.limit { return feasibility.is_possible(steps, stock, changed) }
  feasibility.is_possible(Steps(steps.faces, changed.step_limit), stock, changed)
}
