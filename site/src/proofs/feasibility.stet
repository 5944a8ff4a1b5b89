// Why the faces that are open in some palette are just those that keep the rules.
part of feasibility

// Whether a face may go on a frame, whatever is on the frames beside it.
pub spec fn fits(
  faces: [Face],
  stock: Stock,
  shot: Shot,
  paints: Palette,
  frame: Int,
  id: Int,
) -> Bool {
  0 <= id < faces.size
    and (if frame == 0 { id == shot.start })
    and (if frame == shot.frames - 1 { id == shot.end })
    and (if shot.pin_on(frame) is some(pinned) { id == pinned })
    and (if shot.mouth_on(frame) is some(mouth) { faces[id].pose.mouth() == mouth })
    and palette.has(paints, faces[id].batch)
    and not stock.is_out(id)
}

pub spec fn are_fitting(
  open: [List<Bool>],
  faces: [Face],
  stock: Stock,
  shot: Shot,
  paints: Palette,
) -> Bool {
  open.size == shot.frames and reach.is_grid(faces, open) and every frame, row in open {
    every id, is_open in row { is_open == fits(faces, stock, shot, paints, frame, id) }
  }
}

// Whether no mouth or pin is past the end.
pub spec fn is_all_inside(shot: Shot) -> Bool {
  (every frame, _ in shot.mouths { frame < shot.frames })
    and every frame, _ in shot.pins { frame < shot.frames }
}

// Whether these could be a sequence's first frames, in the given paints.
pub spec fn is_opening(
  steps: Steps,
  stock: Stock,
  shot: Shot,
  paints: Palette,
  ids: [Int],
) -> Bool {
  ids.size <= shot.frames
    and (every id in ids { 0 <= id < steps.faces.size })
    and (every frame, id in ids { fits(steps.faces, stock, shot, paints, frame, id) })
    and (every frame in 1..ids.size {
      step(steps.faces[ids[frame - 1]].pose, steps.faces[ids[frame]].pose) <= steps.limit
    })
}

pub spec fn is_worth_searching(paints: Palette, faces: [Face], stock: Stock, shot: Shot) -> Bool {
  shot.is_in(faces)
    and palette.is_matched(paints, stock)
    and palette.has(paints, faces[shot.end].batch)
    and every _, pinned in shot.pins { palette.has(paints, faces[pinned].batch) }
}

pub spec fn leaves_none_out(choices: [Palette], faces: [Face], stock: Stock, shot: Shot) -> Bool {
  every narrow: Palette {
    if is_worth_searching(narrow, faces, stock, shot) {
      any wide in choices { palette.covers(wide, narrow) }
    }
  }
}

pub proof fn openings_keep_rules(
  steps: Steps,
  stock: Stock,
  shot: Shot,
  paints: Palette,
  ids: [Int],
) {
  require is_opening(steps, stock, shot, paints, ids) and steps.limit == shot.step_limit
  require is_worth_searching(paints, steps.faces, stock, shot)
  claim keeps_rules_so_far(steps.faces, stock, shot, ids)
}

// The palette of just the batches that these faces and the ending face have.
spec fn paints_of(faces: [Face], end: Face, ids: [Int]) -> Palette {
  require every id in ids { 0 <= id < faces.size }
  claim every batch: Batch {
    palette.has(result, batch) == (batch == end.batch or any id in ids { faces[id].batch == batch })
  }

  if ids.is_empty() { return palette.added(0, end.batch) }
  palette.added(paints_of(faces, end, ids[1..]), faces[ids[0]].batch)
}

// The same, with the batches of the pins up to a frame too.
spec fn paints_with_pins(faces: [Face], shot: Shot, ids: [Int], frames: Int) -> Palette {
  require shot.is_in(faces) and frames >= 0 and every id in ids { 0 <= id < faces.size }
  claim every batch: Batch {
    palette.has(result, batch)
      == (palette.has(paints_of(faces, faces[shot.end], ids), batch)
        or any frame, pinned in shot.pins { frame < frames and faces[pinned].batch == batch })
  }

  if frames == 0 { return paints_of(faces, faces[shot.end], ids) }
  earlier = paints_with_pins(faces, shot, ids, frames - 1)
  if shot.pin_on(frames - 1) is some(pinned) {
    palette.added(earlier, faces[pinned].batch)
  } else {
    earlier
  }
}

proof fn the_paints_used_match(
  used: Palette,
  faces: [Face],
  stock: Stock,
  shot: Shot,
  ids: [Int],
  next: Int,
) {
  require keeps_rules_so_far(faces, stock, shot, ids) and ids.size > 0
  require next == ids[0] or rules.may_come_next(faces, stock, shot, ids, next)
  require every batch: Batch {
    palette.has(used, batch)
      == (batch == faces[next].batch
        or palette.has(paints_with_pins(faces, shot, ids, most_frames), batch))
  }

  claim is_worth_searching(used, faces, stock, shot)

  prove every a: Batch {
    every b: Batch {
      stock.clashes(a, b) == stock.clashes(b, a) and not stock.clashes(a, a)
    }
  }

  prove every a: Batch {
    if palette.has(used, a) {
      not stock.clashes(a, faces[shot.end].batch)
        and not stock.clashes(a, faces[next].batch)
        and (every id in ids { not stock.clashes(a, faces[id].batch) })
        and every _, pinned in shot.pins { not stock.clashes(a, faces[pinned].batch) }
    }
  }
}

pub proof fn some_palette_serves(
  steps: Steps,
  stock: Stock,
  shot: Shot,
  choices: [Palette],
  ids: [Int],
) {
  require keeps_rules_so_far(steps.faces, stock, shot, ids) and steps.limit == shot.step_limit
  require ids.size > 0 and leaves_none_out(choices, steps.faces, stock, shot)
  claim any paints in choices { is_opening(steps, stock, shot, paints, ids) }

  used = paints_with_pins(steps.faces, shot, ids, most_frames)
  the_paints_used_match(used, steps.faces, stock, shot, ids, ids[0])
  prove every wide in choices {
    if palette.covers(wide, used) { is_opening(steps, stock, shot, wide, ids) }
  }
}

// The same, for a palette that also has room for the face that comes next.
pub proof fn some_palette_serves_with(
  steps: Steps,
  stock: Stock,
  shot: Shot,
  choices: [Palette],
  ids: [Int],
  next: Int,
) {
  require keeps_rules_so_far(steps.faces, stock, shot, ids) and steps.limit == shot.step_limit
  require rules.may_come_next(steps.faces, stock, shot, ids, next)
  require leaves_none_out(choices, steps.faces, stock, shot)
  claim any paints in choices {
    is_opening(steps, stock, shot, paints, ids)
      and fits(steps.faces, stock, shot, paints, ids.size, next)
  }

  used =
    palette.added(paints_with_pins(steps.faces, shot, ids, most_frames), steps.faces[next].batch)
  the_paints_used_match(used, steps.faces, stock, shot, ids, next)
  prove is_opening(steps, stock, shot, used, ids)
}
