// Offers to move the blamed mouth or pin by a few frames.
part of advice

// A mouth or a pin that's moved further than this would no longer match the dialogue.
const nudges = [1, -1, 2, -2, 3, -3]

// What she can ask for on a frame.
pub type Wish = mouth(Mouth) | pin(FaceId)

fn Wish.moved(self, from: Frame, to: Frame) -> Change {
  match self {
    :mouth(mouth) => :move_mouth(from, to, mouth)
    :pin(id) => :move_pin(from, to, id)
  }
}

// The shortest move of the blamed mouth, and that of the blamed pin.
fn moves(steps: Steps, stock: Stock, shot: Shot, blocked_frame: Int) -> List<Change> {
  proved require shot.is_in(steps.faces)
  claim never panics
  claim every change in result {
    change is not :unpin(_)
      and is_fair(change, shot, blocked_frame)
      and is_way_out(change, steps.faces, stock, shot)
  }

  claim offers_moves(result, steps.faces, stock, shot, blocked_frame)

  var found = List<Change>()
  if to_blame(shot.mouths, blocked_frame) is some(from) {
    mouth = Wish.mouth(shot.mouths[from])
    if nudged(mouth, from, steps, stock, shot) is some(to) { found.push(mouth.moved(from, to)) }
  }

  if to_blame(shot.pins, blocked_frame) is some(from) {
    pin = Wish.pin(shot.pins[from])
    if nudged(pin, from, steps, stock, shot) is some(to) { found.push(pin.moved(from, to)) }
  }

  found
}

// The frame that a mouth or a pin can best be moved to.
fn nudged(wish: Wish, from: Frame, steps: Steps, stock: Stock, shot: Shot) -> Frame? {
  proved require shot.is_in(steps.faces) and if wish is :pin(id) { id < steps.faces.size }
  claim never panics
  claim if result is some(to) { is_good_move(wish, from, to, steps.faces, stock, shot) }
  claim every to: Frame {
    if is_good_move(wish, from, to, steps.faces, stock, shot) {
      result is some(best) and is_as_near(best, to, from)
    }
  }

  for at, nudge in nudges {
    invariant every to: Frame {
      if nudges[..at].has(to - from) { not is_good_move(wish, from, to, steps.faces, stock, shot) }
    }

    to = Frame.of(from + nudge) else continue
    if 0 < to < shot.frames - 1
        and crosses_nothing(from, to, shot)
        and works(wish.moved(from, to), steps, stock, shot) {
      return to
    }
  }

  none
}

// Crossing another mouth or pin would change the word that's spoken, or the order of the moods.
fn crosses_nothing(from: Frame, to: Frame, shot: Shot) -> Bool {
  claim result == is_clear(from, to, shot)

  not shot.mouths.any((other, _) => other != from and min(from, to) <= other <= max(from, to))
    and not shot.pins.any((other, _) => other != from and min(from, to) <= other <= max(from, to))
}
