// Why the gap that's found, over all of the palettes, is the smallest there is.
part of blockage

// Whether a pin has none of the faults that would block the shot at its frame.
spec fn is_sound(frame: Frame, id: FaceId, faces: [Face], stock: Stock, shot: Shot) -> Bool {
  frame < shot.frames
    and (if frame == 0 { id == shot.start })
    and (if frame == shot.frames - 1 { id == shot.end })
    and not stock.is_out(id)
    and (if shot.mouth_on(frame) is some(mouth) { faces[id].pose.mouth() == mouth })
    and not stock.clashes(faces[id].batch, faces[shot.start].batch)
    and not stock.clashes(faces[id].batch, faces[shot.end].batch)
    and every earlier, other in shot.pins {
      if 0 < earlier < frame { not stock.clashes(faces[id].batch, faces[other].batch) }
    }
}

// Whether no step onto a frame, in the given paints, is under this size. None allows no step at
// all.
spec fn is_unbeaten(
  size: Int?,
  paints: Palette,
  steps: Steps,
  stock: Stock,
  shot: Shot,
  frame: Int,
) -> Bool {
  every ids: List<Int> {
    every next in 0..steps.faces.size {
      if feasibility.is_opening(steps, stock, shot, paints, ids)
          and ids.size == frame
          and feasibility.fits(steps.faces, stock, shot, paints, frame, next) {
        size is some(least)
          and least <= step(steps.faces[ids[frame - 1]].pose, steps.faces[next].pose)
      }
    }
  }
}

proof fn unbeaten_in_every_palette(
  size: Int?,
  choices: [Palette],
  steps: Steps,
  stock: Stock,
  shot: Shot,
  frame: Int,
) {
  require shot.is_in(steps.faces) and steps.limit == shot.step_limit and frame > 0
  require feasibility.leaves_none_out(choices, steps.faces, stock, shot)
  require every paints in choices { is_unbeaten(size, paints, steps, stock, shot, frame) }
  claim every ids: List<Int> {
    every next in 0..steps.faces.size {
      if keeps_rules_so_far(steps.faces, stock, shot, ids)
          and ids.size == frame
          and may_come_next(steps.faces, stock, shot, ids, next) {
        size is some(least)
          and least <= step(steps.faces[ids[frame - 1]].pose, steps.faces[next].pose)
      }
    }
  } by {
    feasibility.some_palette_serves_with(steps, stock, shot, choices, ids, next)
  }
}

proof fn a_small_step_gets_further(faces: [Face], stock: Stock, shot: Shot, ids: [Int], next: Int) {
  require keeps_rules_so_far(faces, stock, shot, ids)
  claim if may_come_next(faces, stock, shot, ids, next)
      and step(faces[ids[ids.size - 1]].pose, faces[next].pose) <= shot.step_limit {
    keeps_rules_so_far(faces, stock, shot, ids + [next])
  }
}
