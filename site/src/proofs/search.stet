// Why the routes through a shot's stages, over all of the palettes, are just the sequences that
// keep the rules, and what follows for the mark on a sequence and for a change of limit.
part of search

// Whether the stages are open to just the faces that fit each frame and that the plan allows, and
// have the plan's limits.
pub spec fn describes(
  frames: [Stage],
  faces: [Face],
  stock: Stock,
  shot: Shot,
  paints: Palette,
  legs: [Leg],
) -> Bool {
  frames.size == shot.frames and every frame, stage in frames {
    is_stage_for(frame, stage, faces, stock, shot, paints, legs)
  }
}

pub spec fn is_stage_for(
  frame: Int,
  stage: Stage,
  faces: [Face],
  stock: Stock,
  shot: Shot,
  paints: Palette,
  legs: [Leg],
) -> Bool {
  stage.tolls.size == faces.size
    and (every id in 0..faces.size {
      route.is_open(stage, id)
        == (fits(faces, stock, shot, paints, frame, id)
          and plan.all_allow(legs, frame, faces, shot, id))
    })
    and plan.is_limit_into(frame, stage.longest, legs, shot)
}

pub proof fn routes_are_openings(
  frames: [Stage],
  steps: Steps,
  stock: Stock,
  shot: Shot,
  paints: Palette,
  legs: [Leg],
) {
  require describes(frames, steps.faces, stock, shot, paints, legs)
    and steps.limit == shot.step_limit
  require every leg in legs { leg.stretch.is_in(steps.faces) }
  claim every ids: List<Int> {
    route.is_route(steps.links, frames, ids)
      == (is_opening(steps, stock, shot, paints, ids)
        and plan.follows(legs, steps.faces, shot, ids))
  }

  prove every stage in frames {
    every to in 0..steps.faces.size {
      every from in 0..steps.faces.size {
        size = step(steps.faces[from].pose, steps.faces[to].pose)
        route.leads_into(stage, steps.links, from, to)
          == (size <= steps.limit and size <= stage.longest)
      }
    }
  } by {
    prove route.is_linked(steps.links, from, to)
      == (step(steps.faces[from].pose, steps.faces[to].pose) <= steps.limit)
  }
}

// A face that could be held between two frames is open on all of them. If that takes it into
// another stretch, it's the face that's pinned where that one ends, and so the plan allows it there
// too.
proof fn routes_never_flicker(
  frames: [Stage],
  faces: [Face],
  stock: Stock,
  shot: Shot,
  paints: Palette,
  legs: [Leg],
  ids: [Int],
) {
  require describes(frames, faces, stock, shot, paints, legs) and ids.size <= frames.size
  require every leg in legs { leg.stretch.is_in(faces) }
  require route.never_flickers(frames, ids)
  require every frame, id in ids { route.is_open(frames[frame], id) }
  claim if every leg in legs { is_stretch_of(leg.stretch, shot) } {
    never_flickers(faces, shot, ids)
  } by {
    prove every last, id in ids {
      every first in 0..last {
        if ids[first] == id and rules.could_hold(faces, shot, id, first, last) {
          every frame in first..last { route.is_open(frames[frame], id) }
        }
      }
    }
  }
}

// Whether the first sequence follows a plan, and the others follow it with a notch more.
pub spec fn carry_out(
  legs: [Leg],
  found: [Sequence],
  faces: [Face],
  stock: Stock,
  shot: Shot,
) -> Bool {
  found.size > 0
    and found[0].ids == first_at(faces, stock, shot.with_step_limit(plan.largest(legs)), legs)
    and plan.follows(legs, faces, shot, found[0].ids)
    and every sequence in found {
      keeps_rules(faces, stock, shot, sequence.ids)
        and plan.follows(plan.loosened(legs, shot.step_limit), faces, shot, sequence.ids)
        and course.are_left_in(sequence.off_course, faces, shot, sequence.ids)
    }
}

proof fn loosening_keeps_a_plan(
  legs: [Leg],
  looser: [Leg],
  faces: [Face],
  stock: Stock,
  shot: Shot,
) {
  require plan.is_workable(legs, faces, stock, shot)
    and plan.is_loosened(looser, legs, shot.step_limit)
  claim plan.is_workable(looser, faces, stock, shot) and plan.strays(looser) == plan.strays(legs)
  claim every ids: List<Int> {
    if keeps_rules(faces, stock, shot, ids) and plan.follows(legs, faces, shot, ids) {
      plan.follows(looser, faces, shot, ids)
    }
  }

  prove every ids: List<Int> {
    if keeps_rules(faces, stock, shot, ids) and plan.follows(legs, faces, shot, ids) {
      plan.follows(looser, faces, shot, ids)
    }
  }
}

// What each sequence gets from the best plan.
proof fn best_plans_give_best_sequences(
  legs: [Leg],
  found: [Sequence],
  faces: [Face],
  stock: Stock,
  shot: Shot,
) {
  require plan.is_best(legs, faces, stock, shot) and carry_out(legs, found, faces, stock, shot)
  claim every at, sequence in found {
    room = if at == 0 { 0 } else { limit_notch }
    off_course_count(faces, shot, sequence.ids) == plan.strays(legs)
      and steps_within(faces, sequence.ids, plan.largest(legs) + room)
      and every leg in legs {
        stretch_within(faces, leg.stretch, sequence.ids, leg.limit + room)
      }
  } by {
    looser = plan.loosened(legs, shot.step_limit)
    loosening_keeps_a_plan(legs, looser, faces, stock, shot)
    plan.followed(looser, faces, stock, shot, sequence.ids)
    prove plan.largest(looser) <= plan.largest(legs) + limit_notch
    prove every number, leg in legs {
      stretch_within(faces, leg.stretch, sequence.ids, looser[number].limit)
    }

    if at == 0 { plan.followed(legs, faces, stock, shot, sequence.ids) }
  }
}

proof fn on_course_means_none_off(faces: [Face], shot: Shot) {
  claim every ids: List<Int> {
    is_on_course(faces, shot, ids) == (off_course_count(faces, shot, ids) == 0)
  }
}

proof fn marks_are_true(sequence: Sequence, faces: [Face], shot: Shot) {
  require course.are_left_in(sequence.off_course, faces, shot, sequence.ids)
  claim sequence.is_off_course() == not is_on_course(faces, shot, sequence.ids)
}

// Whether a stretch's brows never swing over 2.0 mm further than its two faces call for, and nor do
// its lips if the puppet isn't talking.
spec fn is_steady(stretch: Stretch, faces: [Face], shot: Shot, ids: [Int]) -> Bool {
  (start, end) = (faces[stretch.start].pose, faces[stretch.end].pose)
  every a in stretch.from..=stretch.to {
    every b in stretch.from..=stretch.to {
      (one, other) = (faces[ids[a]].pose, faces[ids[b]].pose)
      one.brow_lift - other.brow_lift <= (start.brow_lift - end.brow_lift).abs() + 20
        and if every frame, _ in shot.mouths { frame <= stretch.from or frame >= stretch.to } {
          one.lip_width - other.lip_width <= (start.lip_width - end.lip_width).abs() + 20
        }
    }
  }
}

// Unless she's warned of a stretch, it's steady.
pub proof fn no_swing_goes_unmarked(faces: [Face], stock: Stock, shot: Shot, stretch: Stretch) {
  require shot.is_in(faces) and is_stretch_of(stretch, shot)
  claim every sequence in sequences(faces, stock, shot) {
    sequence.off_course.has(stretch) or is_steady(stretch, faces, shot, sequence.ids)
  } by {
    prove sequence.ids.size == shot.frames and stretches(shot).has(stretch)
    if not sequence.off_course.has(stretch) {
      on_course_is_steady(stretch, faces, shot, sequence.ids)
    }
  }
}

proof fn on_course_is_steady(stretch: Stretch, faces: [Face], shot: Shot, ids: [Int]) {
  require stretch.from < stretch.to < ids.size and keeps_course(faces, shot, stretch, ids)
  claim is_steady(stretch, faces, shot, ids)

  prove rules.is_in_course(faces, shot, stretch, ids[stretch.from])
}

proof fn best_plans_have_the_lowest_limit(legs: [Leg], faces: [Face], stock: Stock, shot: Shot) {
  require plan.is_best(legs, faces, stock, shot)
  claim every notch: StepLimit {
    (plan.strays(legs) == 0 and plan.largest(legs) <= notch) == any ids: List<Int> {
      keeps_rules(faces, stock, shot, ids)
        and is_on_course(faces, shot, ids)
        and steps_within(faces, ids, notch)
    }
  }

  on_course_means_none_off(faces, shot)
  prove every ids: List<Int> {
    if keeps_rules(faces, stock, shot, ids) and plan.follows(legs, faces, shot, ids) {
      off_course_count(faces, shot, ids) <= plan.strays(legs)
        and steps_within(faces, ids, plan.largest(legs))
    }
  } by {
    plan.followed(legs, faces, stock, shot, ids)
  }
}

// New faces for one stretch leave the others as they were.
proof fn other_stretches_are_unchanged(
  faces: [Face],
  stock: Stock,
  shot: Shot,
  stretch: Stretch,
  ids: [Int],
  others: [Int],
) {
  require keeps_rules(faces, stock, shot, ids) and keeps_rules(faces, stock, shot, others)
  require is_stretch_of(stretch, shot) and differ_only_in(stretch, ids, others)
  claim every part in stretches(shot) {
    part == stretch or every frame, id in ids {
      if part.from <= frame <= part.to { others[frame] == id }
    }
  }

  claim if keeps_course(faces, shot, stretch, others)
      or not keeps_course(faces, shot, stretch, ids) {
    off_course_count(faces, shot, others) <= off_course_count(faces, shot, ids)
  }

  claim if keeps_course(faces, shot, stretch, others)
      and not keeps_course(faces, shot, stretch, ids) {
    off_course_count(faces, shot, others) < off_course_count(faces, shot, ids)
  }

  parts = stretches(shot)

  prove every part in parts {
    part == stretch
      or keeps_course(faces, shot, part, others) == keeps_course(faces, shot, part, ids)
  }
}

// A stretch goes off course only if no other faces for that stretch alone would keep it on course.
pub proof fn no_stretch_strays_for_anothers_sake(
  faces: [Face],
  stock: Stock,
  shot: Shot,
  stretch: Stretch,
  others: [Int],
) {
  require is_stretch_of(stretch, shot) and keeps_rules(faces, stock, shot, others)
  require keeps_course(faces, shot, stretch, others)
  claim every sequence in sequences(faces, stock, shot) {
    if differ_only_in(stretch, sequence.ids, others) {
      keeps_course(faces, shot, stretch, sequence.ids)
    }
  } by {
    other_stretches_are_unchanged(faces, stock, shot, stretch, sequence.ids, others)
  }
}

// If other faces for one stretch of the first sequence, as well on course, keep it within a notch,
// then the first sequence is within that notch there, and the others are at most a notch over.
pub proof fn each_stretch_has_its_lowest_notch(
  faces: [Face],
  stock: Stock,
  shot: Shot,
  stretch: Stretch,
  others: [Int],
  notch: StepLimit,
) {
  require is_stretch_of(stretch, shot) and keeps_rules(faces, stock, shot, others)
  require stretch_within(faces, stretch, others, notch)

  spec found = sequences(faces, stock, shot)
  claim if differ_only_in(stretch, found[0].ids, others)
      and (keeps_course(faces, shot, stretch, others)
        or not keeps_course(faces, shot, stretch, found[0].ids)) {
    every at, sequence in found {
      stretch_within(
        faces,
        stretch,
        sequence.ids,
        if at == 0 { notch } else { notch + limit_notch },
      )
    }
  } by {
    prove every legs: List<Leg> {
      if plan.is_best(legs, faces, stock, shot) and carry_out(legs, found, faces, stock, shot) {
        every at, sequence in found {
          stretch_within(
            faces,
            stretch,
            sequence.ids,
            if at == 0 { notch } else { notch + limit_notch },
          )
        }
      }
    } by {
      best_plans_give_best_sequences(legs, found, faces, stock, shot)
      no_leg_could_be_tighter(legs, faces, stock, shot, stretch, found[0].ids, others, notch)
    }
  }
}

proof fn no_leg_could_be_tighter(
  legs: [Leg],
  faces: [Face],
  stock: Stock,
  shot: Shot,
  stretch: Stretch,
  ids: [Int],
  others: [Int],
  notch: StepLimit,
) {
  require plan.is_best(legs, faces, stock, shot) and plan.follows(legs, faces, shot, ids)
  require keeps_rules(faces, stock, shot, ids) and keeps_rules(faces, stock, shot, others)
  require is_stretch_of(stretch, shot) and differ_only_in(stretch, ids, others)
  require keeps_course(faces, shot, stretch, others) or not keeps_course(faces, shot, stretch, ids)
  require stretch_within(faces, stretch, others, notch)
  claim any leg in legs { leg.stretch == stretch and leg.limit <= notch }

  plan.followed(legs, faces, stock, shot, ids)
  other_stretches_are_unchanged(faces, stock, shot, stretch, ids, others)
  prove plan.is_unbeaten(legs, faces, shot, others)
    and plan.strays(legs) == off_course_count(faces, shot, others)
  prove any leg in legs { leg.stretch == stretch }
  if every leg in legs { leg.stretch != stretch or leg.limit > notch } {
    plan.within_every_leg(legs, faces, shot, others)
  }
}

// The first sequence by a plan, if it were searched for at just the shot's own limit.
pub spec fn first_at(faces: [Face], stock: Stock, shot: Shot, legs: [Leg]) -> List<Int> {
  if not shot.is_in(faces) or any leg in legs { not leg.stretch.is_in(faces) } { return [] }
  route_in_best_palette(Steps(faces, shot.step_limit), stock, shot, legs, :together, [])
}

pub proof fn loosening_leaves_the_first_sequence(
  faces: [Face],
  stock: Stock,
  shot: Shot,
  looser: StepLimit,
) {
  require shot.is_in(faces)
  require shot.step_limit <= looser
  claim if sequences(faces, stock, shot).first() is some(first) and not first.is_off_course() {
    sequences(faces, stock, shot.with_step_limit(looser)).first()?.ids == first.ids
  } by {
    loose = shot.with_step_limit(looser)
    (found, found_loose) = (sequences(faces, stock, shot), sequences(faces, stock, loose))
    prove keeps_rules(faces, stock, loose, found[0].ids)
    prove off_course_count(faces, shot, found[0].ids) == 0
    prove every legs: List<Leg> {
      every others: List<Leg> {
        if plan.is_best(legs, faces, stock, shot)
            and carry_out(legs, found, faces, stock, shot)
            and plan.is_best(others, faces, stock, loose)
            and carry_out(others, found_loose, faces, stock, loose) {
          found_loose[0].ids == found[0].ids
        }
      }
    } by {
      // Both searches settle on the same plan, and so on the same first sequence.
      plan.loosening_leaves_the_plan(legs, others, faces, stock, shot, looser)
    }
  }
}

// The limit that's offered takes the mark away, and no lower notch would. If none is offered, no
// notch would.
pub proof fn the_offered_limit_is_the_lowest_unmarked(
  faces: [Face],
  stock: Stock,
  shot: Shot,
  notch: StepLimit,
) {
  require shot.is_in(faces)

  spec found = sequences(faces, stock, shot.with_step_limit(notch))
  claim if limit_for_course(faces, stock, shot) is some(offered) and offered <= notch {
    not found.is_empty() and every sequence in found { not sequence.is_off_course() }
  } else {
    every sequence in found { sequence.is_off_course() }
  }
}

// Unless she's warned, the jaw and the lips never go over 1.0 mm beyond any bounds that take in her
// two ends, her pins and her required mouths.
pub proof fn no_grin_goes_unmarked(faces: [Face], stock: Stock, shot: Shot, low: Pose, high: Pose) {
  require shot.is_in(faces)
  require bounds_the_request(low, high, faces, shot)
  claim every sequence in sequences(faces, stock, shot) {
    sequence.is_off_course()
      or every id in sequence.ids { has_mouth_within(10, low, high, faces[id].pose) }
  } by {
    if not sequence.is_off_course() { no_grin_is_on_course(faces, shot, sequence.ids, low, high) }
  }
}

proof fn no_grin_is_on_course(faces: [Face], shot: Shot, ids: [Int], low: Pose, high: Pose) {
  require shot.is_in(faces) and bounds_the_request(low, high, faces, shot)
  require ids.size == shot.frames and is_on_course(faces, shot, ids)
  claim every id in ids {
    0 <= id < faces.size and has_mouth_within(10, low, high, faces[id].pose)
  }
}

// Whether the jaw and the lips are between two poses', or at most `leeway` outside them.
spec fn has_mouth_within(leeway: Int, low: Pose, high: Pose, pose: Pose) -> Bool {
  low.jaw - leeway <= pose.jaw <= high.jaw + leeway
    and low.lip_width - leeway <= pose.lip_width <= high.lip_width + leeway
    and low.lip_curl - leeway <= pose.lip_curl <= high.lip_curl + leeway
}

// Whether all that the animator has asked of the jaw and the lips is between two poses. On the
// first and last frames, that's her own faces.
spec fn bounds_the_request(low: Pose, high: Pose, faces: [Face], shot: Shot) -> Bool {
  has_mouth_within(0, low, high, faces[shot.start].pose)
    and has_mouth_within(0, low, high, faces[shot.end].pose)
    and (every _, pinned in shot.pins { has_mouth_within(0, low, high, faces[pinned].pose) })
    and every frame, mouth in shot.mouths {
      if 0 < frame < shot.frames - 1 {
        low.jaw <= rules.called_for(mouth, :jaw) <= high.jaw
          and low.lip_width <= rules.called_for(mouth, :lip_width) <= high.lip_width
      }
    }
}
