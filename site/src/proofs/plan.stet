// What makes a plan the best, and why the best in some palette is the best of all.
part of plan

pub spec fn is_allowed(scope: Scope, faces: [Face], shot: Shot, stretch: Stretch, id: Int) -> Bool {
  match scope {
    :on_course => rules.is_in_course(faces, shot, stretch, id)
    :anywhere => true
  }
}

pub spec fn all_allow(legs: [Leg], frame: Int, faces: [Face], shot: Shot, id: Int) -> Bool {
  every leg in legs {
    if leg.covers(frame) { is_allowed(leg.scope, faces, shot, leg.stretch, id) }
  }
}

// Whether this is the limit on the step into a frame.
pub spec fn is_limit_into(frame: Int, limit: Int, legs: [Leg], shot: Shot) -> Bool {
  (every leg in legs {
    if leg.covers(frame) { limit <= leg.limit }
  }) and (limit == shot.step_limit or any leg in legs { leg.covers(frame) and limit == leg.limit })
}

// Whether these faces keep to each leg's scope and limit, as far as they go.
pub spec fn follows(legs: [Leg], faces: [Face], shot: Shot, ids: [Int]) -> Bool {
  every leg in legs {
    every frame in 1..ids.size {
      if leg.covers(frame) {
        is_allowed(leg.scope, faces, shot, leg.stretch, ids[frame])
          and rules.is_step_within(faces, ids[frame - 1], ids[frame], leg.limit)
      }
    }
  }
}

// Whether there's a leg for each stretch, within the limit.
pub spec fn is_plan_for(legs: [Leg], shot: Shot) -> Bool {
  legs.size == stretches(shot).size and every at, leg in legs {
    leg.stretch == stretches(shot)[at] and leg.limit <= shot.step_limit
  }
}

pub spec fn is_workable(legs: [Leg], faces: [Face], stock: Stock, shot: Shot) -> Bool {
  is_plan_for(legs, shot) and any ids: List<Int> {
    keeps_rules(faces, stock, shot, ids) and follows(legs, faces, shot, ids)
  }
}

pub spec fn is_best(legs: [Leg], faces: [Face], stock: Stock, shot: Shot) -> Bool {
  is_workable(legs, faces, stock, shot) and every ids: List<Int> {
    if keeps_rules(faces, stock, shot, ids) { is_unbeaten(legs, faces, shot, ids) }
  }
}

// Whether a sequence does no better than a plan: by the stretches that are off course, then by the
// whole shot's notch, and then by each stretch's in turn.
pub spec fn is_unbeaten(legs: [Leg], faces: [Face], shot: Shot, ids: [Int]) -> Bool {
  strays(legs) <= off_course_count(faces, shot, ids)
    and if strays(legs) == off_course_count(faces, shot, ids) {
      (every notch: StepLimit {
        if steps_within(faces, ids, notch) { largest(legs) <= notch }
      })
        and every at, leg in legs {
          every notch: StepLimit {
            if steps_within(faces, ids, largest(legs))
                and (every earlier in 0..at {
                  stretch_within(faces, legs[earlier].stretch, ids, legs[earlier].limit)
                })
                and stretch_within(faces, leg.stretch, ids, notch) {
              leg.limit <= notch
            }
          }
        }
    }
}

pub spec fn is_loosened(looser: [Leg], legs: [Leg], limit: Int) -> Bool {
  looser.size == legs.size and every at, leg in looser {
    leg.stretch == legs[at].stretch
      and leg.scope == legs[at].scope
      and leg.limit == min(legs[at].limit + limit_notch, limit)
  }
}

// What following a plan means for a whole sequence.
pub proof fn followed(legs: [Leg], faces: [Face], stock: Stock, shot: Shot, ids: [Int]) {
  require is_plan_for(legs, shot)
  require keeps_rules(faces, stock, shot, ids) and follows(legs, faces, shot, ids)
  claim steps_within(faces, ids, largest(legs))
  claim every leg in legs { stretch_within(faces, leg.stretch, ids, leg.limit) }
  claim off_course_count(faces, shot, ids) <= strays(legs)

  within_every_leg(legs, faces, shot, ids)

  count_no_higher(
    stretches(shot),
    stretch => not keeps_course(faces, shot, stretch, ids),
    legs,
    leg => leg.scope == :anywhere,
  )
}

pub proof fn within_every_leg(legs: [Leg], faces: [Face], shot: Shot, ids: [Int]) {
  require is_plan_for(legs, shot) and ids.size == shot.frames
  require every leg in legs { stretch_within(faces, leg.stretch, ids, leg.limit) }
  claim steps_within(faces, ids, largest(legs))

  prove every frame in 1..ids.size {
    any leg in legs { leg.covers(frame) }
  }
}

pub proof fn count_no_higher<A: Exact, B: Exact>(
  xs: [A],
  f: fn(A) -> Bool,
  ys: [B],
  g: fn(B) -> Bool,
) {
  require xs.size == ys.size and every at, x in xs {
    if f(x) { g(ys[at]) }
  }

  claim xs.count(f) <= ys.count(g)
  claim if xs.count(f) == ys.count(g) {
    every at, x in xs { f(x) == g(ys[at]) }
  }

  if xs.size > 0 { count_no_higher(xs[..xs.size - 1], f, ys[..ys.size - 1], g) }
}

// A shot that's on course has one best plan, however much looser its limit is made.
pub proof fn loosening_leaves_the_plan(
  legs: [Leg],
  others: [Leg],
  faces: [Face],
  stock: Stock,
  shot: Shot,
  looser: StepLimit,
) {
  require shot.step_limit <= looser and strays(legs) == 0
  require is_best(legs, faces, stock, shot)
    and is_best(others, faces, stock, shot.with_step_limit(looser))
  claim legs == others

  loose = shot.with_step_limit(looser)
  prove largest(legs) <= shot.step_limit
  on_course_elsewhere(legs, others, faces, stock, shot, looser)
  on_course_elsewhere(others, legs, faces, stock, loose, shot.step_limit)
  limits_agree(legs, others, legs.size)
  prove every at, leg in legs { leg.scope != :anywhere and others[at].scope != :anywhere }
  prove every at, leg in legs { leg == others[at] }
}

// A plan that's on course doesn't outrank the best one for another limit that it fits within.
proof fn on_course_elsewhere(
  legs: [Leg],
  best: [Leg],
  faces: [Face],
  stock: Stock,
  shot: Shot,
  limit: StepLimit,
) {
  require is_workable(legs, faces, stock, shot) and strays(legs) == 0 and largest(legs) <= limit
  require is_best(best, faces, stock, shot.with_step_limit(limit))
  claim strays(best) == 0 and ranks_as_high(best, legs) and best.size == legs.size

  other = shot.with_step_limit(limit)
  prove every at, leg in legs { best[at].stretch == leg.stretch }
  prove every ids: List<Int> {
    if keeps_rules(faces, stock, shot, ids) and follows(legs, faces, shot, ids) {
      strays(best) == 0 and ranks_as_high(best, legs)
    }
  } by {
    followed(legs, faces, stock, shot, ids)
    prove keeps_rules(faces, stock, other, ids)
    prove rules.is_on_course(faces, shot, ids)
    prove rules.is_on_course(faces, other, ids)
    prove off_course_count(faces, other, ids) == 0
    outranks_what_is_followed(best, legs, faces, other, ids)
  }
}

proof fn outranks_what_is_followed(
  best: [Leg],
  legs: [Leg],
  faces: [Face],
  shot: Shot,
  ids: [Int],
) {
  require is_unbeaten(best, faces, shot, ids) and off_course_count(faces, shot, ids) == strays(legs)
  require best.size == legs.size and every at, leg in legs { best[at].stretch == leg.stretch }
  require steps_within(faces, ids, largest(legs))
  require every leg in legs { stretch_within(faces, leg.stretch, ids, leg.limit) }
  claim ranks_as_high(best, legs)
}

proof fn limits_agree(legs: [Leg], others: [Leg], count: Int) {
  require legs.size == others.size and 0 <= count <= legs.size
  require ranks_as_high(legs, others) and ranks_as_high(others, legs)
  claim every at in 0..count { legs[at].limit == others[at].limit }

  if count > 0 { limits_agree(legs, others, count - 1) }
}

// The order in which plans are ranked.
spec fn ranks_as_high(legs: [Leg], rival: [Leg]) -> Bool {
  strays(legs) <= strays(rival)
    and if strays(legs) == strays(rival) {
      largest(legs) <= largest(rival)
        and if largest(legs) == largest(rival) and legs.size == rival.size {
          every at, leg in legs {
            if every earlier in 0..at { rival[earlier].limit <= legs[earlier].limit } {
              leg.limit <= rival[at].limit
            }
          }
        }
    }
}

// Whether a leg is off course only if a sequence is there, and otherwise has as low a notch.
spec fn does_as_well(leg: Leg, faces: [Face], shot: Shot, ids: [Int]) -> Bool {
  if keeps_course(faces, shot, leg.stretch, ids) == (leg.scope == :anywhere) {
    leg.scope != :anywhere
  } else {
    every notch: StepLimit {
      if stretch_within(faces, leg.stretch, ids, notch) { leg.limit <= notch }
    }
  }
}

spec fn all_do_as_well(legs: [Leg], faces: [Face], shot: Shot, ids: [Int]) -> Bool {
  opaque
  every leg in legs { does_as_well(leg, faces, shot, ids) }
}

proof fn best_of_all(chosen: [Leg], plans: [List<Leg>], faces: [Face], stock: Stock, shot: Shot) {
  require is_workable(chosen, faces, stock, shot)
  require every rival in plans { is_plan_for(rival, shot) and ranks_as_high(chosen, rival) }
  require every ids: List<Int> {
    if keeps_rules(faces, stock, shot, ids) {
      any legs in plans { all_do_as_well(legs, faces, shot, ids) }
    }
  }

  claim is_best(chosen, faces, stock, shot)

  prove every ids: List<Int> {
    every rival in plans {
      if keeps_rules(faces, stock, shot, ids) and all_do_as_well(rival, faces, shot, ids) {
        is_unbeaten(chosen, faces, shot, ids)
      }
    }
  } by {
    unbeaten_by_way_of(rival, chosen, faces, shot, ids)
  }
}

proof fn unbeaten_by_way_of(rival: [Leg], chosen: [Leg], faces: [Face], shot: Shot, ids: [Int]) {
  require is_plan_for(chosen, shot) and is_plan_for(rival, shot) and ranks_as_high(chosen, rival)
  require all_do_as_well(rival, faces, shot, ids)
  claim is_unbeaten(chosen, faces, shot, ids)

  count_no_higher(
    rival,
    leg => leg.scope == :anywhere,
    stretches(shot),
    stretch => not keeps_course(faces, shot, stretch, ids),
  )
  if strays(chosen) == off_course_count(faces, shot, ids) {
    prove every at, leg in rival {
      every notch: StepLimit {
        if stretch_within(faces, chosen[at].stretch, ids, notch) { leg.limit <= notch }
      }
    }

    prove every notch: StepLimit {
      if steps_within(faces, ids, notch) { largest(rival) <= notch }
    } by {
      prove every leg in rival {
        stretch_within(faces, leg.stretch, ids, notch) and leg.limit <= notch
      }
    }
  }
}

// Whether a stretch's first and last rows are open to its own two faces alone.
spec fn is_anchored(stretch: Stretch, open: [List<Bool>], faces: [Face], shot: Shot) -> Bool {
  open.size == shot.frames
    and reach.is_grid(faces, open)
    and stretch.from < stretch.to < open.size
    and stretch.is_in(faces)
    and (every id, is_open in open[stretch.from] {
      if is_open { id == stretch.start }
    })
    and (every id, is_open in open[stretch.to] {
      if is_open { id == stretch.end }
    })
}

// Whether these are a whole sequence of open faces.
spec fn fills(open: [List<Bool>], faces: [Face], shot: Shot, ids: [Int]) -> Bool {
  reach.is_way(faces, open, shot.step_limit, ids) and ids.size == shot.frames
}

// Whether these faces could go on just a leg's frames.
spec fn crosses(leg: Leg, faces: [Face], shot: Shot, open: [List<Bool>], part: [Int]) -> Bool {
  part.size == leg.stretch.to - leg.stretch.from + 1
    and (every at, id in part {
      0 <= id < faces.size
        and open[leg.stretch.from + at][id]
        and is_allowed(leg.scope, faces, shot, leg.stretch, id)
    })
    and steps_within(faces, part, leg.limit)
}

spec fn can_cross(leg: Leg, faces: [Face], shot: Shot, open: [List<Bool>]) -> Bool {
  any part: List<Int> { crosses(leg, faces, shot, open, part) }
}

spec fn is_best_leg(
  leg: Leg,
  stretch: Stretch,
  faces: [Face],
  shot: Shot,
  open: [List<Bool>],
) -> Bool {
  leg.stretch == stretch
    and leg.limit <= shot.step_limit
    and can_cross(leg, faces, shot, open)
    and every ids: List<Int> {
      if fills(open, faces, shot, ids) { does_as_well(leg, faces, shot, ids) }
    }
}

// A sequence's own faces cross each of its stretches.
proof fn sequences_cross(stretch: Stretch, open: [List<Bool>], faces: [Face], shot: Shot) {
  require is_anchored(stretch, open, faces, shot)
  claim every ids: List<Int> {
    if fills(open, faces, shot, ids) { stretch_within(faces, stretch, ids, shot.step_limit) }
  }

  claim every ids: List<Int> {
    every limit: StepLimit {
      if fills(open, faces, shot, ids) and stretch_within(faces, stretch, ids, limit) {
        can_cross(Leg { stretch, scope: :anywhere, limit }, faces, shot, open)
          and (if keeps_course(faces, shot, stretch, ids) {
            can_cross(Leg { stretch, scope: :on_course, limit }, faces, shot, open)
          })
      }
    }
  } by {
    part = ids[stretch.from..stretch.to + 1]
    prove crosses(Leg { stretch, scope: :anywhere, limit }, faces, shot, open, part)
  }
}

// Whether a whole row of faces crosses a leg, whatever it has on the other frames.
spec fn is_crossed_by(ids: [Int], leg: Leg, faces: [Face], shot: Shot, open: [List<Bool>]) -> Bool {
  leg.stretch.to < ids.size
    and (every frame, id in ids {
      if leg.stretch.from <= frame <= leg.stretch.to {
        0 <= id < faces.size
          and open[frame][id]
          and is_allowed(leg.scope, faces, shot, leg.stretch, id)
      }
    })
    and stretch_within(faces, leg.stretch, ids, leg.limit)
}

spec fn can_splice(legs: [Leg], count: Int, faces: [Face], shot: Shot, open: [List<Bool>]) -> Bool {
  any ids: List<Int> {
    ids.size == shot.frames
      and every at in 0..count { is_crossed_by(ids, legs[at], faces, shot, open) }
  }
}

proof fn spliced_as(
  ids: List<Int>,
  legs: [Leg],
  count: Int,
  faces: [Face],
  shot: Shot,
  open: [List<Bool>],
) {
  require count <= legs.size and ids.size == shot.frames
  require open.size == shot.frames and reach.is_grid(faces, open)
  require every at in 0..count { is_crossed_by(ids, legs[at], faces, shot, open) }
  claim can_splice(legs, count, faces, shot, open)
}

// Neighbouring stretches agree on the face that they share, so their faces can be spliced together.
proof fn crossings_splice(legs: [Leg], count: Int, faces: [Face], shot: Shot, open: [List<Bool>]) {
  require 0 <= count <= legs.size and open.size == shot.frames and reach.is_grid(faces, open)
  require every leg in legs {
    is_anchored(leg.stretch, open, faces, shot) and can_cross(leg, faces, shot, open)
  }

  require every later, leg in legs {
    every earlier in 0..later { legs[earlier].stretch.to <= leg.stretch.from }
  }

  claim can_splice(legs, count, faces, shot, open)

  if count == 0 {
    spliced_as(List.filled(shot.frames, 0), legs, 0, faces, shot, open)
  } else {
    crossings_splice(legs, count - 1, faces, shot, open)
    prove every ids: List<Int> {
      every part: List<Int> {
        if ids.size == shot.frames
            and (every at in 0..count - 1 { is_crossed_by(ids, legs[at], faces, shot, open) })
            and crosses(legs[count - 1], faces, shot, open, part) {
          can_splice(legs, count, faces, shot, open)
        }
      }
    } by {
      (from, to) = (legs[count - 1].stretch.from, legs[count - 1].stretch.to)
      joined = List.filled_by(shot.frames, frame => if from <= frame <= to {
        part[frame - from]
      } else {
        ids[frame]
      })

      prove is_crossed_by(joined, legs[count - 1], faces, shot, open)
      prove every at in 0..count - 1 {
        every frame in 0..legs[at].stretch.to + 1 { joined[frame] == ids[frame] }
      }
    }
  }
}

proof fn legs_join_up(
  legs: [Leg],
  open: [List<Bool>],
  steps: Steps,
  stock: Stock,
  shot: Shot,
  paints: Palette,
) {
  require feasibility.is_worth_searching(paints, steps.faces, stock, shot)
  require steps.limit == shot.step_limit and feasibility.is_all_inside(shot)
  require feasibility.are_fitting(open, steps.faces, stock, shot, paints)
  require is_plan_for(legs, shot) and every leg in legs { can_cross(leg, steps.faces, shot, open) }
  claim is_workable(legs, steps.faces, stock, shot)

  faces = steps.faces

  crossings_splice(legs, legs.size, faces, shot, open)
  prove every ids: List<Int> {
    if ids.size == shot.frames
        and every at in 0..legs.size { is_crossed_by(ids, legs[at], faces, shot, open) } {
      keeps_rules(faces, stock, shot, ids) and follows(legs, faces, shot, ids)
    }
  } by {
    prove every frame, id in ids { 0 <= id < faces.size and open[frame][id] }
    within_every_leg(legs, faces, shot, ids)
    feasibility.openings_keep_rules(steps, stock, shot, paints, ids)
  }
}
