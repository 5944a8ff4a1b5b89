// Why the routes through a shot's stages, over all of the palettes, are just the sequences that
// keep the rules.
part of search

pub spec fn is_within(scope: Scope, faces: [Face], shot: Shot, ids: [Int]) -> Bool {
  scope == :anywhere or is_on_course(faces, shot, ids)
}

// Whether the stages are open to just the faces that are within the scope and fit each frame.
pub spec fn describes(
  frames: [Stage],
  faces: [Face],
  stock: Stock,
  shot: Shot,
  paints: Palette,
  scope: Scope,
) -> Bool {
  frames.size == shot.frames and every frame, stage in frames {
    stage.tolls.size == faces.size and every id in 0..faces.size {
      route.is_open(stage, id)
        == (is_within(scope, faces, shot, [id]) and fits(faces, stock, shot, paints, frame, id))
    }
  }
}

// Whether these could be a sequence's first frames, in the given paints.
pub spec fn is_opening(
  swaps: Swaps,
  stock: Stock,
  shot: Shot,
  paints: Palette,
  ids: [Int],
) -> Bool {
  ids.size <= shot.frames
    and (every id in ids { 0 <= id < swaps.faces.size })
    and (every frame, id in ids { fits(swaps.faces, stock, shot, paints, frame, id) })
    and (every frame in 1..ids.size {
      step(swaps.faces[ids[frame - 1]].pose, swaps.faces[ids[frame]].pose) <= swaps.limit
    })
}

pub spec fn leaves_none_out(choices: [Palette], stock: Stock, end: Face) -> Bool {
  every narrow: Palette {
    if palette.is_matched(narrow, stock) and palette.has(narrow, end.batch) {
      any wide in choices { palette.covers(wide, narrow) }
    }
  }
}

pub proof fn openings_keep_rules(
  swaps: Swaps,
  stock: Stock,
  shot: Shot,
  paints: Palette,
  ids: [Int],
) {
  require is_opening(swaps, stock, shot, paints, ids) and swaps.limit == shot.step_limit
  require shot.end < swaps.faces.size and palette.has(paints, swaps.faces[shot.end].batch)
  require palette.is_matched(paints, stock)
  claim keeps_rules_so_far(swaps.faces, stock, shot, ids)
}

// The palette of just the batches that these faces and the ending face have.
spec fn paints_of(faces: [Face], end: Face, ids: [Int]) -> Palette {
  require every id in ids { 0 <= id < faces.size }
  claim every batch: Batch {
    palette.has(result, batch) == (batch == end.batch or any id in ids { faces[id].batch == batch })
  }

  if ids.is_empty() { return palette.added(0, end.batch) }
  palette.added(paints_of(faces, end, ids[1..]), faces[ids[0]].batch)
}

proof fn some_palette_serves(
  swaps: Swaps,
  stock: Stock,
  shot: Shot,
  choices: [Palette],
  ids: [Int],
) {
  require keeps_rules_so_far(swaps.faces, stock, shot, ids) and swaps.limit == shot.step_limit
  require leaves_none_out(choices, stock, swaps.faces[shot.end])
  claim any paints in choices { is_opening(swaps, stock, shot, paints, ids) }

  used = paints_of(swaps.faces, swaps.faces[shot.end], ids)
  prove palette.is_matched(used, stock)
  prove every wide in choices {
    if palette.covers(wide, used) { is_opening(swaps, stock, shot, wide, ids) }
  }
}

// The same, for a palette that also has room for the face that comes next.
pub proof fn some_palette_serves_with(
  swaps: Swaps,
  stock: Stock,
  shot: Shot,
  choices: [Palette],
  ids: [Int],
  next: Int,
) {
  require keeps_rules_so_far(swaps.faces, stock, shot, ids) and swaps.limit == shot.step_limit
  require rules.may_come_next(swaps.faces, stock, shot, ids, next)
  require leaves_none_out(choices, stock, swaps.faces[shot.end])
  claim any paints in choices {
    is_opening(swaps, stock, shot, paints, ids)
      and fits(swaps.faces, stock, shot, paints, ids.size, next)
  }

  used = palette.added(paints_of(swaps.faces, swaps.faces[shot.end], ids), swaps.faces[next].batch)
  prove palette.is_matched(used, stock)
  prove is_opening(swaps, stock, shot, used, ids)
  prove fits(swaps.faces, stock, shot, used, ids.size, next)
}
