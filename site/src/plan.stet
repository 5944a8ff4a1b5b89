// Settles, before any face is chosen, which of a shot's stretches may go off course and how large
// each one's steps may be. Left to itself, a route would use any room that it's given to cut a
// corner with one large step.
import ./course
import ./face { Face }
import ./feasibility
import ./palette { Palette }
import ./reach
import ./rules { keeps_course, keeps_rules, off_course_count, steps_within, stretch_within }
import ./shot { Shot, StepLimit, limit_notch, tightest_limit }
import ./steps { Steps }
import ./stock { Stock }
import ./stretch { Stretch, is_stretch_of, stretches }

part proofs/plan

// The faces that a stretch may use.
pub type Scope = on_course | anywhere

// A plan has one of these for each stretch.
pub data Leg { stretch: Stretch, scope: Scope, limit: StepLimit }

// Whether the step into a frame is one of this leg's.
pub fn Leg.covers(self, frame: Int) -> Bool { @stretch.from < frame <= @stretch.to }

pub fn each_allows(legs: [Leg], faces: [Face], shot: Shot, id: Int) -> Bool {
  proved require 0 <= id < faces.size and every leg in legs { leg.stretch.is_in(faces) }
  claim never panics
  claim result == every leg in legs { is_allowed(leg.scope, faces, shot, leg.stretch, id) }

  legs.all(leg => allows(leg.scope, faces, shot, leg.stretch, id))
}

fn allows(scope: Scope, faces: [Face], shot: Shot, stretch: Stretch, id: Int) -> Bool {
  proved require stretch.is_in(faces) and 0 <= id < faces.size
  claim never panics
  claim result == is_allowed(scope, faces, shot, stretch, id)

  match scope {
    :on_course => course.includes(faces, shot, stretch, id)
    :anywhere => true
  }
}

pub fn strays(legs: [Leg]) -> Int { legs.count(leg => leg.scope == :anywhere) }

// The notch that the whole shot needs.
pub fn largest(legs: [Leg]) -> StepLimit {
  claim every leg in legs { leg.limit <= result }
  claim legs.is_empty() or any leg in legs { leg.limit == result }

  legs.map(leg => leg.limit).max() else tightest_limit
}

// The same plan with a notch more for each stretch, within a limit.
pub fn loosened(legs: [Leg], limit: StepLimit) -> List<Leg> {
  claim is_loosened(result, legs, limit)

  legs.map(leg => Leg { ..leg, limit: min(leg.limit + limit_notch, limit) })
}

// This is none if the shot has no sequence.
pub fn best(steps: Steps, stock: Stock, shot: Shot) -> List<Leg>? {
  require shot.is_in(steps.faces) and steps.limit == shot.step_limit
  claim never panics
  claim if result is some(legs) {
    is_best(legs, steps.faces, stock, shot)
  } else {
    every ids: List<Int> { not keeps_rules(steps.faces, stock, shot, ids) }
  }

  if not feasibility.is_possible(steps, stock, shot) { return none }

  // Only paint ties the stretches together.
  choices = feasibility.palettes(steps.faces, stock, shot)
  var plans = List<List<Leg>>()
  for at, paints in choices {
    invariant plans.size <= at
      and every legs in plans { is_workable(legs, steps.faces, stock, shot) }
    invariant every done in choices[..at] {
      every ids: List<Int> {
        if feasibility.is_opening(steps, stock, shot, done, ids) and ids.size == shot.frames {
          any legs in plans { all_do_as_well(legs, steps.faces, shot, ids) }
        }
      }
    }

    plans.push(best_in(paints, steps, stock, shot) else continue)
  }

  prove every ids: List<Int> {
    if keeps_rules(steps.faces, stock, shot, ids) {
      any legs in plans { all_do_as_well(legs, steps.faces, shot, ids) }
    }
  } by {
    feasibility.some_palette_serves(steps, stock, shot, choices, ids)
  }

  chosen = try first_ranked(plans)
  proof best_of_all(chosen, plans, steps.faces, stock, shot)
  chosen
}

// Where paint makes stretches compete, the fewest go off course, then the whole shot has the lowest
// notch, and then the earlier stretch does.
fn first_ranked(plans: [List<Leg>]) -> List<Leg>? {
  claim (result is none) == plans.is_empty()
  claim if result is some(chosen) {
    plans.has(chosen) and every rival in plans { ranks_as_high(chosen, rival) }
  }

  plans.min_by(legs => (strays(legs), largest(legs), legs.map(leg => leg.limit)))
}

// In one palette, each stretch can do its best without costing the others anything.
fn best_in(paints: Palette, steps: Steps, stock: Stock, shot: Shot) -> List<Leg>? {
  proved require feasibility.is_worth_searching(paints, steps.faces, stock, shot)
  proved require steps.limit == shot.step_limit and feasibility.is_all_inside(shot)
  claim never panics
  claim if result is some(legs) { is_workable(legs, steps.faces, stock, shot) }
  claim every ids: List<Int> {
    if feasibility.is_opening(steps, stock, shot, paints, ids) and ids.size == shot.frames {
      result is some(legs) and all_do_as_well(legs, steps.faces, shot, ids)
    }
  }

  open = feasibility.open_faces(steps.faces, stock, shot, paints)
  prove every ids: List<Int> {
    reach.is_way(steps.faces, open, steps.limit, ids)
      == feasibility.is_opening(steps, stock, shot, paints, ids)
  }

  parts = stretches(shot)
  var legs = List<Leg>()
  for at, stretch in parts {
    // No sequence in these paints does better in any stretch so far.
    invariant every done, leg in legs { is_best_leg(leg, parts[done], steps.faces, shot, open) }
    invariant legs.size == at

    legs.push(try best_leg(stretch, steps, shot, open))
  }

  proof legs_join_up(legs, open, steps, stock, shot, paints)
  legs
}

fn best_leg(stretch: Stretch, steps: Steps, shot: Shot, open: [List<Bool>]) -> Leg? {
  proved require is_anchored(stretch, open, steps.faces, shot) and steps.limit == shot.step_limit
  claim never panics
  claim if result is some(leg) {
    is_best_leg(leg, stretch, steps.faces, shot, open)
  } else {
    every ids: List<Int> { not fills(open, steps.faces, shot, ids) }
  }

  proof sequences_cross(stretch, open, steps.faces, shot)

  // Staying on course comes before small steps, but it never blocks a shot.
  tightest(stretch, :on_course, steps, shot, open)
    else tightest(stretch, :anywhere, steps, shot, open)
}

// The leg with the lowest notch at which a stretch can be filled from the faces in a scope.
fn tightest(stretch: Stretch, scope: Scope, steps: Steps, shot: Shot, open: [List<Bool>]) -> Leg? {
  proved require is_anchored(stretch, open, steps.faces, shot) and steps.limit == shot.step_limit
  claim never panics
  claim if result is some(leg) {
    leg.stretch == stretch
      and leg.scope == scope
      and leg.limit <= shot.step_limit
      and can_cross(leg, steps.faces, shot, open)
  }

  claim every limit: StepLimit {
    if limit <= shot.step_limit
        and can_cross(Leg { stretch, scope, limit }, steps.faces, shot, open) {
      result is some(leg) and leg.limit <= limit
    }
  }

  faces = steps.faces
  allowed = List.filled_by(faces.size, id => allows(scope, faces, shot, stretch, id))
  rows = List.filled_by(stretch.to - stretch.from + 1, at => {
    List.filled_by(faces.size, id => open[stretch.from + at][id] and allowed[id])
  })

  prove every limit: StepLimit {
    every part: List<Int> {
      crosses(Leg { stretch, scope, limit }, faces, shot, open, part)
        == (reach.is_way(faces, rows, limit, part) and part.size == rows.size)
    }
  }

  found = reach.measure(steps, rows, tightest_limit)
  if found.frames < rows.size { return none }
  limit: StepLimit = found.limit.round_up(limit_notch)
  prove every part: List<Int> {
    if reach.is_way(faces, rows, found.limit, part) { reach.is_way(faces, rows, limit, part) }
  }

  Leg { stretch, scope, limit }
}
