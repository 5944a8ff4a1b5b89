// Settles, before any face is chosen, which of a shot's stretches may go off course and how large
// each one's steps may be. Left to itself, a route would use any room that it's given to cut a
// corner with one large step.
import ./course
import ./face { Face, step }
import ./palette { Palette }
import ./reach
import ./rules { keeps_course, keeps_rules, off_course_count, steps_within, stretch_within }
import ./search
import ./shot { Shot, StepLimit, limit_notch, tightest_limit }
import ./stock { Stock }
import ./stretch { Stretch, stretches }
import ./swaps { Swaps }

part proofs/plan

// The faces that a stretch may use.
pub type Scope = held | on_course | anywhere

// A plan has one of these for each stretch.
pub data Leg { stretch: Stretch, scope: Scope, limit: StepLimit }

// Whether the step into a frame is one of this leg's.
pub fn Leg.covers(self, frame: Int) -> Bool { @stretch.from < frame <= @stretch.to }

pub fn allows(scope: Scope, faces: [Face], shot: Shot, stretch: Stretch, id: Int) -> Bool {
  claim result == is_allowed(scope, faces, shot, stretch, id)

  match scope {
    :held => id == stretch.start
    :on_course => course.includes(faces, shot, stretch, id)
    :anywhere => true
  }
}

pub fn strays(legs: [Leg]) -> Int { legs.count(leg => leg.scope == :anywhere) }

// The notch that the whole shot needs.
pub fn largest(legs: [Leg]) -> StepLimit {
  claim every leg in legs { leg.limit <= result }
  claim legs.is_empty() or any leg in legs { leg.limit == result }

  legs.map(leg => leg.limit).max() else tightest_limit
}

// The same plan with a notch more for each stretch, within a limit.
pub fn loosened(legs: [Leg], limit: StepLimit) -> List<Leg> {
  legs.map(leg => Leg { ..leg, limit: min(leg.limit + limit_notch, limit) })
}

// This is none if the shot has no sequence.
pub fn best(swaps: Swaps, stock: Stock, shot: Shot) -> List<Leg>? {
  require shot.is_in(swaps.faces) and swaps.limit == shot.step_limit
  claim never panics
  claim if result is some(legs) {
    is_best(legs, swaps.faces, stock, shot)
  } else {
    every ids: List<Int> { not keeps_rules(swaps.faces, stock, shot, ids) }
  }

  if not search.is_possible(swaps, stock, shot) { return none }

  // Only paint ties the stretches together. Where it makes them compete, the fewest go off course,
  // then the whole shot has the lowest notch, and then the earlier stretch does.
  plans = search.palettes(swaps.faces, stock, shot)
    .filter_map(paints => best_in(paints, swaps, stock, shot))

  plans.min_by(legs => (strays(legs), largest(legs), legs.map(leg => leg.limit)))
}

// In one palette, each stretch can do its best without costing the others anything.
fn best_in(paints: Palette, swaps: Swaps, stock: Stock, shot: Shot) -> List<Leg>? {
  require shot.is_in(swaps.faces) and swaps.limit == shot.step_limit
  claim never panics

  open = search.open_faces(swaps.faces, stock, shot, paints)
  var legs = List<Leg>()
  for stretch in stretches(shot) {
    // Staying on course comes before small steps, but it never blocks a shot.
    scope: Scope = if is_still(stretch, shot) { :held } else { :on_course }
    leg = tightest(stretch, scope, swaps, shot, open)
      else tightest(stretch, :anywhere, swaps, shot, open)
    legs.push(try leg)
  }

  legs
}

fn is_still(stretch: Stretch, shot: Shot) -> Bool {
  claim result == rules.must_hold(stretch, shot)

  not shot.pins.is_empty()
    and stretch.start == stretch.end
    and not shot.mouths.any((frame, _) => stretch.surrounds(frame))
}

// The leg with the lowest notch at which a stretch can be filled from the faces in a scope.
fn tightest(stretch: Stretch, scope: Scope, swaps: Swaps, shot: Shot, open: [List<Bool>]) -> Leg? {
  faces = swaps.faces
  allowed = List.filled_by(faces.size, id => allows(scope, faces, shot, stretch, id))
  rows = open[stretch.from..=stretch.to].map(
    row => List.filled_by(faces.size, id => row[id] and allowed[id])
  )
  found = reach.measure(swaps, rows, tightest_limit)
  if found.frames < rows.size { return none }
  Leg { stretch, scope, limit: found.limit.round_up(limit_notch) }
}
