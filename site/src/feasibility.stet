// Says which paints and faces a shot can use, and how far they get, without choosing a sequence.
import ./face { Batch, Face, step }
import ./palette { Palette }
import ./reach
import ./rules { keeps_rules, keeps_rules_so_far }
import ./shot { Shot, most_frames }
import ./steps { Steps }
import ./stock { Stock }

part proofs/feasibility

// The palettes that are worth searching, all of which can take the ending face and the pins.
pub fn palettes(faces: [Face], stock: Stock, shot: Shot) -> List<Palette> {
  require shot.is_in(faces)
  claim every paints in result { is_worth_searching(paints, faces, stock, shot) }
  claim leaves_none_out(result, faces, stock, shot)

  palette.widest(stock).filter(paints => {
    palette.has(paints, faces[shot.end].batch)
      and shot.pins.all((_, id) => palette.has(paints, faces[id].batch))
  })
}

// For each frame, whether each face may go on it, whatever is on the frames beside it.
pub fn open_faces(faces: [Face], stock: Stock, shot: Shot, paints: Palette) -> List<List<Bool>> {
  require shot.is_in(faces)
  claim never panics
  claim are_fitting(result, faces, stock, shot, paints)

  usable = List.filled_by(faces.size, id => {
    palette.has(paints, faces[id].batch) and not stock.is_out(id)
  })

  List.filled_by(shot.frames, frame => {
    (mouth, pinned) = (shot.mouth_on(frame), shot.pin_on(frame))
    List.filled_by(faces.size, id => {
      usable[id]
        and (frame != 0 or id == shot.start)
        and (frame != shot.frames - 1 or id == shot.end)
        and (pinned is none or pinned == id)
        and (mouth is none or faces[id].pose.mouth() == mouth)
    })
  })
}

pub fn is_possible(steps: Steps, stock: Stock, shot: Shot) -> Bool {
  require shot.is_in(steps.faces)
  require steps.limit == shot.step_limit
  claim result == any ids: List<Int> { keeps_rules(steps.faces, stock, shot, ids) }
  claim if result { is_all_inside(shot) }

  shot.mouths.all((frame, _) => frame < shot.frames)
    and shot.pins.all((frame, _) => frame < shot.frames)
    and frames_filled(steps, stock, shot) == shot.frames
}

// How many of the shot's frames can be filled, from the first one on.
pub fn frames_filled(steps: Steps, stock: Stock, shot: Shot) -> Int {
  require shot.is_in(steps.faces)
  require steps.limit == shot.step_limit
  claim never panics
  claim any ids: List<Int> {
    keeps_rules_so_far(steps.faces, stock, shot, ids) and ids.size == result
  }

  claim every ids: List<Int> {
    if keeps_rules_so_far(steps.faces, stock, shot, ids) { ids.size <= result }
  }

  choices = palettes(steps.faces, stock, shot)
  prove every ids: List<Int> {
    if keeps_rules_so_far(steps.faces, stock, shot, ids) and ids.size > 0 {
      any paints in choices { is_opening(steps, stock, shot, paints, ids) }
    }
  } by {
    some_palette_serves(steps, stock, shot, choices, ids)
  }

  var most = 0
  for at, paints in choices {
    invariant every done in choices[..at] {
      every ids: List<Int> {
        if is_opening(steps, stock, shot, done, ids) { ids.size <= most }
      }
    }

    most = max(most, filled_in(paints, steps, stock, shot))
    if most == shot.frames { break }
  }

  most
}

fn filled_in(paints: Palette, steps: Steps, stock: Stock, shot: Shot) -> Int {
  proved require is_worth_searching(paints, steps.faces, stock, shot)
    and steps.limit == shot.step_limit
  claim never panics
  claim any ids: List<Int> {
    keeps_rules_so_far(steps.faces, stock, shot, ids) and ids.size == result
  }

  claim every ids: List<Int> {
    if is_opening(steps, stock, shot, paints, ids) { ids.size <= result }
  }

  open = open_faces(steps.faces, stock, shot, paints)
  prove every ids: List<Int> {
    reach.is_way(steps.faces, open, steps.limit, ids) == is_opening(steps, stock, shot, paints, ids)
  }

  reach.measure(steps, open, steps.limit).frames
}
