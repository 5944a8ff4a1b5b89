// Settles, before any face is chosen, which of a shot's stretches may go off course and how large
// each one's steps may be. Left to itself, a route would use any room that it's given to cut a
// corner with one large step.
import ./course
import ./face { Face }
import ./feasibility
import ./palette { Palette }
import ./reach
import ./rules { keeps_course, keeps_rules, off_course_count, steps_within, stretch_within }
import ./shot { Shot, StepLimit, limit_notch, tightest_limit }
import ./stock { Stock }
import ./stretch { Stretch, is_stretch_of, stretches }
import ./swaps { Swaps }

part proofs/plan

// The faces that a stretch may use.
pub type Scope = on_course | anywhere

// A plan has one of these for each stretch.
pub data Leg { stretch: Stretch, scope: Scope, limit: StepLimit }

// Whether the step into a frame is one of this leg's.
pub fn Leg.covers(self, frame: Int) -> Bool { @stretch.from < frame <= @stretch.to }

pub fn each_allows(legs: [Leg], faces: [Face], shot: Shot, id: Int) -> Bool {
  proved require 0 <= id < faces.size and every leg in legs { leg.stretch.is_in(faces) }
  claim never panics
  claim result == every leg in legs { is_allowed(leg.scope, faces, shot, leg.stretch, id) }

  legs.all(leg => allows(leg.scope, faces, shot, leg.stretch, id))
}

fn allows(scope: Scope, faces: [Face], shot: Shot, stretch: Stretch, id: Int) -> Bool {
  proved require stretch.is_in(faces) and 0 <= id < faces.size
  claim never panics
  claim result == is_allowed(scope, faces, shot, stretch, id)

  match scope {
    :on_course => course.includes(faces, shot, stretch, id)
    :anywhere => true
  }
}

pub fn strays(legs: [Leg]) -> Int { legs.count(leg => leg.scope == :anywhere) }

// The notch that the whole shot needs.
pub fn largest(legs: [Leg]) -> StepLimit {
  claim every leg in legs { leg.limit <= result }
  claim legs.is_empty() or any leg in legs { leg.limit == result }

  legs.map(leg => leg.limit).max() else tightest_limit
}

// The same plan with a notch more for each stretch, within a limit.
pub fn loosened(legs: [Leg], limit: StepLimit) -> List<Leg> {
  claim is_loosened(result, legs, limit)

  legs.map(leg => Leg { ..leg, limit: min(leg.limit + limit_notch, limit) })
}

// This is none if the shot has no sequence.
pub fn best(swaps: Swaps, stock: Stock, shot: Shot) -> List<Leg>? {
  require shot.is_in(swaps.faces) and swaps.limit == shot.step_limit
  claim never panics
  claim if result is some(legs) {
    is_best(legs, swaps.faces, stock, shot)
  } else {
    every ids: List<Int> { not keeps_rules(swaps.faces, stock, shot, ids) }
  }

  if not feasibility.is_possible(swaps, stock, shot) { return none }

  // Only paint ties the stretches together.
  choices = feasibility.palettes(swaps.faces, stock, shot)
  var plans = List<List<Leg>>()
  for at, paints in choices {
    invariant plans.size <= at
      and every legs in plans { is_workable(legs, swaps.faces, stock, shot) }
    invariant every done in choices[..at] {
      every ids: List<Int> {
        if feasibility.is_opening(swaps, stock, shot, done, ids) and ids.size == shot.frames {
          any legs in plans { all_do_as_well(legs, swaps.faces, shot, ids) }
        }
      }
    }

    plans.push(best_in(paints, swaps, stock, shot) else continue)
  }

  prove every ids: List<Int> {
    if keeps_rules(swaps.faces, stock, shot, ids) {
      any legs in plans { all_do_as_well(legs, swaps.faces, shot, ids) }
    }
  } by {
    feasibility.some_palette_serves(swaps, stock, shot, choices, ids)
  }

  chosen = try first_ranked(plans)
  proof best_of_all(chosen, plans, swaps.faces, stock, shot)
  chosen
}

// Where paint makes stretches compete, the fewest go off course, then the whole shot has the lowest
// notch, and then the earlier stretch does.
fn first_ranked(plans: [List<Leg>]) -> List<Leg>? {
  claim (result is none) == plans.is_empty()
  claim if result is some(chosen) {
    plans.has(chosen) and every rival in plans { ranks_as_high(chosen, rival) }
  }

  plans.min_by(legs => (strays(legs), largest(legs), legs.map(leg => leg.limit)))
}

// In one palette, each stretch can do its best without costing the others anything.
fn best_in(paints: Palette, swaps: Swaps, stock: Stock, shot: Shot) -> List<Leg>? {
  proved require feasibility.is_worth_searching(paints, swaps.faces, stock, shot)
  proved require swaps.limit == shot.step_limit and feasibility.is_all_inside(shot)
  claim never panics
  claim if result is some(legs) { is_workable(legs, swaps.faces, stock, shot) }
  claim every ids: List<Int> {
    if feasibility.is_opening(swaps, stock, shot, paints, ids) and ids.size == shot.frames {
      result is some(legs) and all_do_as_well(legs, swaps.faces, shot, ids)
    }
  }

  open = feasibility.open_faces(swaps.faces, stock, shot, paints)
  prove every ids: List<Int> {
    reach.is_way(swaps.faces, open, swaps.limit, ids)
      == feasibility.is_opening(swaps, stock, shot, paints, ids)
  }

  parts = stretches(shot)
  var legs = List<Leg>()
  for at, stretch in parts {
    // No sequence in these paints does better in any stretch so far.
    invariant every done, leg in legs { is_best_leg(leg, parts[done], swaps.faces, shot, open) }
    invariant legs.size == at

    proof stretches_are_anchored(stretch, open, swaps.faces, stock, shot, paints)
    legs.push(try best_leg(stretch, swaps, shot, open))
  }

  proof legs_join_up(legs, open, swaps, stock, shot, paints)
  legs
}

fn best_leg(stretch: Stretch, swaps: Swaps, shot: Shot, open: [List<Bool>]) -> Leg? {
  proved require is_anchored(stretch, open, swaps.faces, shot) and swaps.limit == shot.step_limit
  claim never panics
  claim if result is some(leg) {
    is_best_leg(leg, stretch, swaps.faces, shot, open)
  } else {
    every ids: List<Int> { not fills(open, swaps.faces, shot, ids) }
  }

  proof sequences_cross(stretch, open, swaps.faces, shot)

  // Staying on course comes before small steps, but it never blocks a shot.
  tightest(stretch, :on_course, swaps, shot, open)
    else tightest(stretch, :anywhere, swaps, shot, open)
}

// The leg with the lowest notch at which a stretch can be filled from the faces in a scope.
fn tightest(stretch: Stretch, scope: Scope, swaps: Swaps, shot: Shot, open: [List<Bool>]) -> Leg? {
  proved require is_anchored(stretch, open, swaps.faces, shot) and swaps.limit == shot.step_limit
  claim never panics
  claim if result is some(leg) {
    leg.stretch == stretch
      and leg.scope == scope
      and leg.limit <= shot.step_limit
      and can_cross(leg, swaps.faces, shot, open)
  }

  claim every limit: StepLimit {
    if limit <= shot.step_limit
        and can_cross(Leg { stretch, scope, limit }, swaps.faces, shot, open) {
      result is some(leg) and leg.limit <= limit
    }
  }

  faces = swaps.faces
  allowed = List.filled_by(faces.size, id => allows(scope, faces, shot, stretch, id))
  rows = List.filled_by(stretch.to - stretch.from + 1, at => {
    List.filled_by(faces.size, id => open[stretch.from + at][id] and allowed[id])
  })

  prove every limit: StepLimit {
    every part: List<Int> {
      crosses(Leg { stretch, scope, limit }, faces, shot, open, part)
        == (reach.is_way(faces, rows, limit, part) and part.size == rows.size)
    }
  }

  found = reach.measure(swaps, rows, tightest_limit)
  if found.frames < rows.size { return none }
  limit: StepLimit = found.limit.round_up(limit_notch)
  prove every part: List<Int> {
    if reach.is_way(faces, rows, found.limit, part) { reach.is_way(faces, rows, limit, part) }
  }

  Leg { stretch, scope, limit }
}
