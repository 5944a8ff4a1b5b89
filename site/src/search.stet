// Searches a library for a shot's sequences. Each frame is a stage of a route, and each face a
// node.
import ./course
import ./face { Face, Pose, step }
import ./feasibility { fits, is_opening }
import ./guide { Aim, Style }
import ./palette { Palette }
import ./plan { Leg }
import ./route { Route, Stage }
import ./rules {
  can_stay_on_course, differ_only_in, is_on_course, keeps_course, keeps_rules, keeps_rules_so_far,
  never_flickers, off_course_count, steps_within, stretch_within,
}
import ./shot { Shot, StepLimit, limit_notch, loosest_limit }
import ./steps { Steps }
import ./stock { Stock }
import ./stretch { Stretch, is_stretch_of, stretches }

part proofs/search

// An uneven step counts against a sequence this many times as much as straying from the guide does.
const evenness_weight = 5

// The toll on a face that an earlier sequence has, so that the animator gets a real choice.
const repeat_toll = 30

pub data Sequence {
  key style: Style,
  // The id of the face on each frame.
  ids: List<Int>,
  // The stretches in which it goes out of its way.
  off_course: List<Stretch>,
}

pub fn Sequence.is_off_course(self) -> Bool { not @off_course.is_empty() }

// Up to one sequence in each style, with no two alike. This settles the plan that they all follow.
pub fn sequences(faces: [Face], stock: Stock, shot: Shot) -> List<Sequence> {
  require shot.is_in(faces)
  claim never panics
  claim terminates
  claim every sequence in result { keeps_rules(faces, stock, shot, sequence.ids) }
  claim if result.is_empty() {
    every ids: List<Int> { not keeps_rules(faces, stock, shot, ids) }
  }

  // No frame that she has pinned, and may have shot, ever gets another face.
  claim every sequence in result {
    every frame, pinned in shot.pins { sequence.ids.get(frame) == pinned }
  }

  // Nobody is sent for a face that another set is shooting with.
  claim every sequence in result {
    every id, _ in stock.out { not sequence.ids.has(id) }
  }

  // No shot is spoiled by having both paints of a marked pair, however far apart.
  claim every sequence in result {
    every marked in stock.mismatches {
      marked.first == marked.second
        or (every id in sequence.ids { faces[id].batch != marked.first })
        or (every id in sequence.ids { faces[id].batch != marked.second })
    }
  }

  // No sequence goes out of its way when there's one that doesn't.
  claim every ids: List<Int> {
    if keeps_rules(faces, stock, shot, ids) and is_on_course(faces, shot, ids) {
      every sequence in result { is_on_course(faces, shot, sequence.ids) }
    }
  }

  claim every sequence in result {
    sequence.is_off_course() == not is_on_course(faces, shot, sequence.ids)
  }

  claim every sequence in result {
    course.are_left_in(sequence.off_course, faces, shot, sequence.ids)
  }

  // Her puppet never flickers, by returning to a face that it could have held.
  claim every sequence in result { never_flickers(faces, shot, sequence.ids) }

  // No sequence has fewer stretches off course.
  claim every ids: List<Int> {
    if keeps_rules(faces, stock, shot, ids) {
      every sequence in result {
        off_course_count(faces, shot, sequence.ids) <= off_course_count(faces, shot, ids)
      }
    }
  }

  // If a sequence with as few off course keeps its steps within a notch of the slider, so does the
  // first one, and the others are at most a notch over.
  claim every ids: List<Int> {
    every limit: StepLimit {
      every at, sequence in result {
        if keeps_rules(faces, stock, shot, ids)
            and off_course_count(faces, shot, ids) <= off_course_count(faces, shot, sequence.ids)
            and steps_within(faces, ids, limit) {
          steps_within(faces, sequence.ids, if at == 0 { limit } else { limit + limit_notch })
        }
      }
    }
  }

  claim result.is_empty() or any legs: List<Leg> {
    plan.is_best(legs, faces, stock, shot) and carry_out(legs, result, faces, stock, shot)
  }

  steps = Steps(faces, shot.step_limit)
  legs = plan.best(steps, stock, shot) else return []
  found = one_in_each_style(legs, steps, stock, shot)
  proof best_plans_give_best_sequences(legs, found, faces, stock, shot)
  prove every sequence in found {
    sequence.is_off_course() == not is_on_course(faces, shot, sequence.ids)
  } by {
    marks_are_true(sequence, faces, shot)
  }

  found
}

// Tries each style in turn, steering it away from the faces of the earlier ones.
fn one_in_each_style(legs: List<Leg>, steps: Steps, stock: Stock, shot: Shot) -> List<Sequence> {
  proved require steps.limit == shot.step_limit and plan.is_workable(legs, steps.faces, stock, shot)
  claim never panics
  claim carry_out(legs, result, steps.faces, stock, shot)
  claim every sequence in result { never_flickers(steps.faces, shot, sequence.ids) }

  // At the tightest limits there's often only one way, so the later styles get a notch of room.
  looser = plan.loosened(legs, shot.step_limit)
  proof loosening_keeps_a_plan(legs, looser, steps.faces, stock, shot)
  var found = List<Sequence>()
  for turn, style in Style.all {
    invariant found.size <= turn and (turn == 0 or carry_out(legs, found, steps.faces, stock, shot))
    invariant every sequence in found { never_flickers(steps.faces, shot, sequence.ids) }

    avoid = found.flat_map(sequence => sequence.ids)
    ids = route_at_plans_limit(
      if found.is_empty() { legs } else { looser },
      steps,
      stock,
      shot,
      style,
      avoid,
    )
    if found.any(sequence => sequence.ids == ids) { continue }
    found.push(Sequence { style, ids, off_course: course.left_in(steps.faces, shot, ids) })
  }

  found
}

// Lowers the shot's limit to the largest that the plan needs. Most of the links are too long for
// any leg, and dropping them first is quicker.
fn route_at_plans_limit(
  legs: [Leg],
  steps: Steps,
  stock: Stock,
  shot: Shot,
  style: Style,
  avoid: [Int],
) -> List<Int> {
  proved require steps.limit == shot.step_limit and plan.is_workable(legs, steps.faces, stock, shot)
  claim never panics
  claim keeps_rules(steps.faces, stock, shot, result)
    and plan.follows(legs, steps.faces, shot, result)
  claim never_flickers(steps.faces, shot, result)
  claim if style == :together and avoid.is_empty() {
    result == first_at(steps.faces, stock, shot.with_step_limit(plan.largest(legs)), legs)
  }

  limit = plan.largest(legs)
  tight = shot.with_step_limit(limit)
  prove every ids: List<Int> {
    if keeps_rules(steps.faces, stock, shot, ids) and plan.follows(legs, steps.faces, shot, ids) {
      keeps_rules(steps.faces, stock, tight, ids) and plan.follows(legs, steps.faces, tight, ids)
    }
  } by {
    plan.followed(legs, steps.faces, stock, shot, ids)
  }

  route_in_best_palette(steps.within(limit), stock, tight, legs, style, avoid)
}

// Finds a route in each palette, and keeps the cheapest of those that get furthest. It has as many
// of the shot's frames as can be filled by following the plan, from the first one on.
fn route_in_best_palette(
  steps: Steps,
  stock: Stock,
  shot: Shot,
  legs: [Leg],
  style: Style,
  avoid: [Int],
) -> List<Int> {
  require shot.is_in(steps.faces)
  require steps.limit == shot.step_limit
  proved require every leg in legs { leg.stretch.is_in(steps.faces) }
  claim never panics
  claim keeps_rules_so_far(steps.faces, stock, shot, result)
  claim plan.follows(legs, steps.faces, shot, result)
  claim if every leg in legs { is_stretch_of(leg.stretch, shot) } {
    never_flickers(steps.faces, shot, result)
  }

  claim every ids: List<Int> {
    if keeps_rules_so_far(steps.faces, stock, shot, ids)
        and plan.follows(legs, steps.faces, shot, ids) {
      ids.size <= result.size
    }
  }

  faces = steps.faces
  aims = guide.aims(faces, shot, style)
  var best = Route { nodes: [], cost: 0 }
  choices = feasibility.palettes(faces, stock, shot)
  for at, paints in choices {
    invariant every done in choices[..at] {
      every ids: List<Int> {
        if is_opening(steps, stock, shot, done, ids) and plan.follows(legs, faces, shot, ids) {
          ids.size <= best.nodes.size
        }
      }
    }

    frames = stages(faces, stock, shot, paints, aims, legs, avoid)
    found = route.best_route(steps.links, frames)
    proof routes_are_openings(frames, steps, stock, shot, paints, legs)
    proof feasibility.openings_keep_rules(steps, stock, shot, paints, found.nodes)
    proof routes_never_flicker(frames, faces, stock, shot, paints, legs, found.nodes)
    if found.is_better_than(best) { best = found }
  }

  prove every ids: List<Int> {
    if keeps_rules_so_far(faces, stock, shot, ids) and ids.size > 0 {
      any paints in choices { is_opening(steps, stock, shot, paints, ids) }
    }
  } by {
    feasibility.some_palette_serves(steps, stock, shot, choices, ids)
  }

  best.nodes
}

// A stage for each frame, whose tolls favour the faces that are nearest to its aim.
pub fn stages(
  faces: [Face],
  stock: Stock,
  shot: Shot,
  paints: Palette,
  aims: [Aim],
  legs: [Leg] = [],
  avoid: [Int] = [],
) -> List<Stage> {
  require shot.is_in(faces)
  require aims.size == shot.frames
  proved require every leg in legs { leg.stretch.is_in(faces) }
  claim never panics
  claim describes(result, faces, stock, shot, paints, legs)

  open = feasibility.open_faces(faces, stock, shot, paints)
  List.filled_by(shot.frames, frame => {
    stage_for(frame, open[frame], aims[frame], faces, shot, legs, avoid)
  })
}

fn stage_for(
  frame: Int,
  open: [Bool],
  aim: Aim,
  faces: [Face],
  shot: Shot,
  legs: [Leg],
  avoid: [Int],
) -> Stage {
  proved require open.size == faces.size and every leg in legs { leg.stretch.is_in(faces) }
  claim never panics
  claim result.tolls.size == faces.size and plan.is_limit_into(frame, result.longest, legs, shot)
  claim every id in 0..faces.size {
    route.is_open(result, id) == (open[id] and plan.all_allow(legs, frame, faces, shot, id))
  }

  here = legs.filter(leg => leg.covers(frame))
  Stage {
    stride: aim.stride,
    longest: here.min_by(leg => leg.limit)?.limit else shot.step_limit,
    tolls: List.filled_by(faces.size, id => {
      if not open[id] or not plan.each_allows(here, faces, shot, id) { return none }
      distance = step(faces[id].pose, aim.pose)
      straying = distance * distance / evenness_weight
      if avoid.has(id) { straying + repeat_toll } else { straying }
    }),
  }
}

// The lowest notch of the slider at which the shot is on course, whatever its own limit is.
pub fn limit_for_course(faces: [Face], stock: Stock, shot: Shot) -> StepLimit? {
  require shot.is_in(faces)
  claim never panics
  claim terminates
  claim every notch: StepLimit {
    can_stay_on_course(faces, stock, shot.with_step_limit(notch))
      == (result is some(lowest) and lowest <= notch)
  }

  loosest = shot.with_step_limit(loosest_limit)
  prove every notch: StepLimit {
    every ids: List<Int> {
      tighter = shot.with_step_limit(notch)
      (keeps_rules(faces, stock, tighter, ids) and is_on_course(faces, tighter, ids))
        == (keeps_rules(faces, stock, loosest, ids)
          and is_on_course(faces, loosest, ids)
          and steps_within(faces, ids, notch))
    }
  }

  legs = try plan.best(Steps(faces, loosest_limit), stock, loosest)
  proof best_plans_have_the_lowest_limit(legs, faces, stock, loosest)
  if plan.strays(legs) == 0 { plan.largest(legs) } else { none }
}
