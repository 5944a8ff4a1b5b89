// Why the routes through a shot's stages, over all of the palettes, are just the sequences that
// keep the rules, and what follows for the mark on a sequence and for a change of limit.
part of search

// Whether a face may go on a frame, whatever is on the frames beside it.
pub spec fn fits(
  faces: [Face],
  stock: Stock,
  shot: Shot,
  paints: Palette,
  frame: Int,
  id: Int,
) -> Bool {
  0 <= id < faces.size
    and (if frame == 0 { id == shot.start })
    and (if frame == shot.frames - 1 { id == shot.end })
    and (if shot.pin_on(frame) is some(pinned) { id == pinned })
    and (if shot.mouth_on(frame) is some(mouth) { faces[id].pose.mouth() == mouth })
    and palette.has(paints, faces[id].batch)
    and not stock.is_out(id)
}

// Whether the stages are open to just the faces that fit each frame and that the plan allows, and
// have the plan's limits.
pub spec fn describes(
  frames: [Stage],
  faces: [Face],
  stock: Stock,
  shot: Shot,
  paints: Palette,
  legs: [Leg],
) -> Bool {
  frames.size == shot.frames and every frame, stage in frames {
    stage.tolls.size == faces.size
      and (every id in 0..faces.size {
        route.is_open(stage, id)
          == (fits(faces, stock, shot, paints, frame, id) and every leg in legs {
            if leg.covers(frame) { plan.is_allowed(leg.scope, faces, shot, leg.stretch, id) }
          })
      })
      and (every leg in legs {
        if leg.covers(frame) { stage.longest <= leg.limit }
      })
      and (stage.longest == shot.step_limit
        or any leg in legs { leg.covers(frame) and stage.longest == leg.limit })
  }
}

// Whether these could be a sequence's first frames, in the given paints.
pub spec fn is_opening(
  swaps: Swaps,
  stock: Stock,
  shot: Shot,
  paints: Palette,
  ids: [Int],
) -> Bool {
  ids.size <= shot.frames
    and (every id in ids { 0 <= id < swaps.faces.size })
    and (every frame, id in ids { fits(swaps.faces, stock, shot, paints, frame, id) })
    and (every frame in 1..ids.size {
      step(swaps.faces[ids[frame - 1]].pose, swaps.faces[ids[frame]].pose) <= swaps.limit
    })
}

pub spec fn is_worth_searching(paints: Palette, faces: [Face], stock: Stock, shot: Shot) -> Bool {
  shot.is_in(faces)
    and palette.is_matched(paints, stock)
    and palette.has(paints, faces[shot.end].batch)
    and every _, pinned in shot.pins { palette.has(paints, faces[pinned].batch) }
}

pub spec fn leaves_none_out(choices: [Palette], faces: [Face], stock: Stock, shot: Shot) -> Bool {
  every narrow: Palette {
    if is_worth_searching(narrow, faces, stock, shot) {
      any wide in choices { palette.covers(wide, narrow) }
    }
  }
}

pub proof fn openings_keep_rules(
  swaps: Swaps,
  stock: Stock,
  shot: Shot,
  paints: Palette,
  ids: [Int],
) {
  require is_opening(swaps, stock, shot, paints, ids) and swaps.limit == shot.step_limit
  require is_worth_searching(paints, swaps.faces, stock, shot)
  claim keeps_rules_so_far(swaps.faces, stock, shot, ids)
}

// The palette of just the batches that these faces and the ending face have.
spec fn paints_of(faces: [Face], end: Face, ids: [Int]) -> Palette {
  require every id in ids { 0 <= id < faces.size }
  claim every batch: Batch {
    palette.has(result, batch) == (batch == end.batch or any id in ids { faces[id].batch == batch })
  }

  if ids.is_empty() { return palette.added(0, end.batch) }
  palette.added(paints_of(faces, end, ids[1..]), faces[ids[0]].batch)
}

proof fn some_palette_serves(
  swaps: Swaps,
  stock: Stock,
  shot: Shot,
  choices: [Palette],
  ids: [Int],
) {
  require keeps_rules_so_far(swaps.faces, stock, shot, ids) and swaps.limit == shot.step_limit
  require leaves_none_out(choices, swaps.faces, stock, shot)
  claim any paints in choices { is_opening(swaps, stock, shot, paints, ids) }

  used = paints_of(swaps.faces, swaps.faces[shot.end], ids)
  prove palette.is_matched(used, stock)
  prove every wide in choices {
    if palette.covers(wide, used) { is_opening(swaps, stock, shot, wide, ids) }
  }
}

// The same, for a palette that also has room for the face that comes next.
pub proof fn some_palette_serves_with(
  swaps: Swaps,
  stock: Stock,
  shot: Shot,
  choices: [Palette],
  ids: [Int],
  next: Int,
) {
  require keeps_rules_so_far(swaps.faces, stock, shot, ids) and swaps.limit == shot.step_limit
  require rules.may_come_next(swaps.faces, stock, shot, ids, next)
  require leaves_none_out(choices, swaps.faces, stock, shot)
  claim any paints in choices {
    is_opening(swaps, stock, shot, paints, ids)
      and fits(swaps.faces, stock, shot, paints, ids.size, next)
  }

  used = palette.added(paints_of(swaps.faces, swaps.faces[shot.end], ids), swaps.faces[next].batch)
  prove palette.is_matched(used, stock)
  prove is_opening(swaps, stock, shot, used, ids)
  prove fits(swaps.faces, stock, shot, used, ids.size, next)
}

pub spec fn holds_where_it_must(shot: Shot, ids: [Int]) -> Bool {
  every stretch in stretches(shot) {
    every frame, id in ids {
      if rules.must_hold(stretch, shot) and stretch.from <= frame <= stretch.to {
        id == stretch.start
      }
    }
  }
}

// Whether the first sequence follows a plan, and the others follow it with a notch more.
pub spec fn carry_out(
  legs: [Leg],
  found: [Sequence],
  faces: [Face],
  stock: Stock,
  shot: Shot,
) -> Bool {
  found.size > 0
    and found[0].ids == first_at(faces, stock, shot.with_step_limit(plan.largest(legs)), legs)
    and plan.follows(legs, faces, shot, found[0].ids)
    and every sequence in found {
      keeps_rules(faces, stock, shot, sequence.ids)
        and plan.follows(plan.loosened(legs, shot.step_limit), faces, shot, sequence.ids)
    }
}

// The first sequence by a plan, if it were searched for at just the shot's own limit.
pub spec fn first_at(faces: [Face], stock: Stock, shot: Shot, legs: [Leg]) -> List<Int> {
  furthest(Swaps(faces, shot.step_limit), stock, shot, legs, :together, [])
}

pub proof fn loosening_leaves_the_first_sequence(
  faces: [Face],
  stock: Stock,
  shot: Shot,
  looser: StepLimit,
) {
  require shot.is_in(faces)
  require shot.step_limit <= looser
  claim if sequences(faces, stock, shot).first() is some(first) and not first.is_off_course() {
    sequences(faces, stock, shot.with_step_limit(looser)).first()?.ids == first.ids
  }
}

// The limit that's offered takes the mark away, and no lower notch would. If none is offered, no
// notch would.
pub proof fn the_offered_limit_is_the_lowest_unmarked(
  faces: [Face],
  stock: Stock,
  shot: Shot,
  notch: StepLimit,
) {
  require shot.is_in(faces)

  spec found = sequences(faces, stock, shot.with_step_limit(notch))
  claim if limit_for_course(faces, stock, shot) is some(offered) and offered <= notch {
    not found.is_empty() and every sequence in found { not sequence.is_off_course() }
  } else {
    every sequence in found { sequence.is_off_course() }
  }
}

// Unless she's warned, the jaw and the lips never go over 1.0 mm beyond any bounds that take in her
// two ends and her required mouths.
pub proof fn no_grin_goes_unmarked(faces: [Face], stock: Stock, shot: Shot, low: Pose, high: Pose) {
  require shot.is_in(faces)
  require bounds_the_request(low, high, faces, shot)
  claim every sequence in sequences(faces, stock, shot) {
    sequence.is_off_course()
      or every id in sequence.ids { has_mouth_within(10, low, high, faces[id].pose) }
  }
}

// Whether the jaw and the lips are between two poses', or at most `leeway` outside them.
spec fn has_mouth_within(leeway: Int, low: Pose, high: Pose, pose: Pose) -> Bool {
  low.jaw - leeway <= pose.jaw <= high.jaw + leeway
    and low.lip_width - leeway <= pose.lip_width <= high.lip_width + leeway
    and low.lip_curl - leeway <= pose.lip_curl <= high.lip_curl + leeway
}

// Whether all that the animator has asked of the jaw and the lips is between two poses. On the
// first and last frames, that's her own faces.
spec fn bounds_the_request(low: Pose, high: Pose, faces: [Face], shot: Shot) -> Bool {
  has_mouth_within(0, low, high, faces[shot.start].pose)
    and has_mouth_within(0, low, high, faces[shot.end].pose)
    and every frame, mouth in shot.mouths {
      if 0 < frame < shot.frames - 1 {
        low.jaw <= rules.called_for(mouth, :jaw) <= high.jaw
          and low.lip_width <= rules.called_for(mouth, :lip_width) <= high.lip_width
      }
    }
}
