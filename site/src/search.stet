// Searches a library for a shot's sequences. Each frame is a stage of a route, and each face a
// node.
import ./course
import ./face { Batch, Face, Pose, step }
import ./guide { Aim, Style }
import ./palette { Palette }
import ./plan { Leg }
import ./reach
import ./route { Route, Stage }
import ./rules {
  can_stay_on_course, is_on_course, keeps_course, keeps_rules, keeps_rules_so_far, off_course_count,
  steps_within, stretch_within,
}
import ./shot { Shot, StepLimit, limit_notch, loosest_limit }
import ./stock { Stock }
import ./stretch { Stretch, stretches }
import ./swaps { Swaps }

part proofs/search

// An uneven step counts against a sequence this many times as much as straying from the guide does.
const evenness_weight = 5

// The toll on a face that an earlier sequence has, so that the animator gets a real choice.
const repeat_toll = 30

pub data Sequence {
  key style: Style,
  // The id of the face on each frame.
  ids: List<Int>,
  // The stretches in which it goes out of its way.
  off_course: List<Stretch>,
}

pub fn Sequence.is_off_course(self) -> Bool { not @off_course.is_empty() }

// Up to one sequence in each style, with no two alike.
pub fn sequences(faces: [Face], stock: Stock, shot: Shot) -> List<Sequence> {
  require shot.is_in(faces)
  claim never panics
  claim terminates
  claim every sequence in result { keeps_rules(faces, stock, shot, sequence.ids) }
  claim if result.is_empty() {
    every ids: List<Int> { not keeps_rules(faces, stock, shot, ids) }
  }

  // No frame that she has pinned, and may have shot, ever gets another face.
  claim every sequence in result {
    every frame, pinned in shot.pins { sequence.ids.get(frame) == pinned }
  }

  // Nobody is sent for a face that another set is shooting with.
  claim every sequence in result {
    every id, _ in stock.out { not sequence.ids.has(id) }
  }

  // No shot is spoiled by having both paints of a marked pair, however far apart.
  claim every sequence in result {
    every marked in stock.mismatches {
      marked.first == marked.second
        or (every id in sequence.ids { faces[id].batch != marked.first })
        or (every id in sequence.ids { faces[id].batch != marked.second })
    }
  }

  // No sequence goes out of its way when there's one that doesn't.
  claim every ids: List<Int> {
    if keeps_rules(faces, stock, shot, ids) and is_on_course(faces, shot, ids) {
      every sequence in result { is_on_course(faces, shot, sequence.ids) }
    }
  }

  claim every sequence in result {
    sequence.is_off_course() == not is_on_course(faces, shot, sequence.ids)
  }

  claim every sequence in result {
    sequence.off_course
      == stretches(shot).filter(stretch => not keeps_course(faces, shot, stretch, sequence.ids))
  }

  // Unless she's warned of a stretch, its brows never swing over 2.0 mm further than its two faces
  // call for, and nor do its lips if the puppet isn't talking.
  claim every sequence in result {
    every stretch in stretches(shot) {
      (start, end) = (faces[stretch.start].pose, faces[stretch.end].pose)
      sequence.off_course.has(stretch) or every a in stretch.from..=stretch.to {
        every b in stretch.from..=stretch.to {
          (one, other) = (faces[sequence.ids[a]].pose, faces[sequence.ids[b]].pose)
          one.brow_lift - other.brow_lift <= (start.brow_lift - end.brow_lift).abs() + 20
            and if every frame, _ in shot.mouths { frame <= stretch.from or frame >= stretch.to } {
              one.lip_width - other.lip_width <= (start.lip_width - end.lip_width).abs() + 20
            }
        }
      }
    }
  }

  claim every sequence in result { holds_where_it_must(shot, sequence.ids) }

  // No sequence has fewer stretches off course.
  claim every ids: List<Int> {
    if keeps_rules(faces, stock, shot, ids) {
      every sequence in result {
        off_course_count(faces, shot, sequence.ids) <= off_course_count(faces, shot, ids)
      }
    }
  }

  // If a sequence with as few off course keeps its steps within a notch of the slider, so does the
  // first one, and the others are at most a notch over.
  claim every ids: List<Int> {
    every limit: StepLimit {
      every at, sequence in result {
        if keeps_rules(faces, stock, shot, ids)
            and off_course_count(faces, shot, ids) <= off_course_count(faces, shot, sequence.ids)
            and steps_within(faces, ids, limit) {
          steps_within(faces, sequence.ids, if at == 0 { limit } else { limit + limit_notch })
        }
      }
    }
  }

  claim result.is_empty() or any legs: List<Leg> {
    plan.is_best(legs, faces, stock, shot) and carry_out(legs, result, faces, stock, shot)
  }

  swaps = Swaps(faces, shot.step_limit)
  along(plan.best(swaps, stock, shot) else return [], swaps, stock, shot)
}

fn along(legs: List<Leg>, swaps: Swaps, stock: Stock, shot: Shot) -> List<Sequence> {
  var found = List<Sequence>()
  for style in Style.all {
    // At the tightest limits there's often only one way, so the later styles get a notch of room.
    room = if found.is_empty() { copy legs } else { plan.loosened(legs, shot.step_limit) }
    limit = plan.largest(room)
    avoid = found.flat_map(sequence => sequence.ids)
    ids = furthest(swaps.within(limit), stock, shot.with_step_limit(limit), room, style, avoid)
    if found.any(sequence => sequence.ids == ids) { continue }
    found.push(Sequence { style, ids, off_course: course.left_in(swaps.faces, shot, ids) })
  }

  found
}

// The lowest notch of the slider at which the shot is on course, whatever its own limit is.
pub fn limit_for_course(faces: [Face], stock: Stock, shot: Shot) -> StepLimit? {
  require shot.is_in(faces)
  claim never panics
  claim terminates
  claim every notch: StepLimit {
    can_stay_on_course(faces, stock, shot.with_step_limit(notch))
      == (result is some(lowest) and lowest <= notch)
  }

  loosest = shot.with_step_limit(loosest_limit)
  prove every notch: StepLimit {
    every ids: List<Int> {
      tighter = shot.with_step_limit(notch)
      if keeps_rules(faces, stock, tighter, ids) and is_on_course(faces, tighter, ids) {
        keeps_rules(faces, stock, loosest, ids)
          and is_on_course(faces, loosest, ids)
          and steps_within(faces, ids, notch)
      }
    }
  }

  legs = try plan.best(Swaps(faces, loosest_limit), stock, loosest)
  if plan.strays(legs) == 0 { plan.largest(legs) } else { none }
}

pub fn is_possible(swaps: Swaps, stock: Stock, shot: Shot) -> Bool {
  require shot.is_in(swaps.faces)
  require swaps.limit == shot.step_limit
  claim result == any ids: List<Int> { keeps_rules(swaps.faces, stock, shot, ids) }

  shot.mouths.all((frame, _) => frame < shot.frames)
    and shot.pins.all((frame, _) => frame < shot.frames)
    and frames_filled(swaps, stock, shot) == shot.frames
}

// How many of the shot's frames can be filled, from the first one on.
pub fn frames_filled(swaps: Swaps, stock: Stock, shot: Shot) -> Int {
  require shot.is_in(swaps.faces)
  require swaps.limit == shot.step_limit
  claim never panics
  claim any ids: List<Int> {
    keeps_rules_so_far(swaps.faces, stock, shot, ids) and ids.size == result
  }

  claim every ids: List<Int> {
    if keeps_rules_so_far(swaps.faces, stock, shot, ids) { ids.size <= result }
  }

  var most = 0
  for paints in palettes(swaps.faces, stock, shot) {
    open = open_faces(swaps.faces, stock, shot, paints)
    most = max(most, reach.measure(swaps, open, swaps.limit).frames)
    if most == shot.frames { break }
  }

  most
}

// As many of the shot's frames as can be filled by following a plan, from the first one on.
pub fn furthest(
  swaps: Swaps,
  stock: Stock,
  shot: Shot,
  legs: [Leg] = [],
  style: Style = :together,
  avoid: [Int] = [],
) -> List<Int> {
  require shot.is_in(swaps.faces)
  require swaps.limit == shot.step_limit
  claim never panics
  claim keeps_rules_so_far(swaps.faces, stock, shot, result)
  claim plan.follows(legs, swaps.faces, shot, result)
  claim every ids: List<Int> {
    if keeps_rules_so_far(swaps.faces, stock, shot, ids)
        and plan.follows(legs, swaps.faces, shot, ids) {
      ids.size <= result.size
    }
  }

  faces = swaps.faces
  aims = guide.aims(faces, shot, style)
  var best = Route { nodes: [], cost: 0 }
  choices = palettes(faces, stock, shot)
  for at, paints in choices {
    invariant every done in choices[..at] {
      every ids: List<Int> {
        if is_opening(swaps, stock, shot, done, ids) and plan.follows(legs, faces, shot, ids) {
          ids.size <= best.nodes.size
        }
      }
    }

    frames = stages(faces, stock, shot, paints, aims, legs, avoid)
    found = route.best_route(swaps.links, frames)
    prove every ids: List<Int> {
      route.is_route(swaps.links, frames, ids)
        == (is_opening(swaps, stock, shot, paints, ids) and plan.follows(legs, faces, shot, ids))
    }

    proof openings_keep_rules(swaps, stock, shot, paints, found.nodes)
    if found.is_better_than(best) { best = found }
  }

  prove every ids: List<Int> {
    if keeps_rules_so_far(faces, stock, shot, ids) {
      any paints in choices { is_opening(swaps, stock, shot, paints, ids) }
    }
  } by {
    some_palette_serves(swaps, stock, shot, choices, ids)
  }

  best.nodes
}

// The palettes that are worth searching, all of which can take the ending face and the pins.
pub fn palettes(faces: [Face], stock: Stock, shot: Shot) -> List<Palette> {
  require shot.is_in(faces)
  claim every paints in result { is_worth_searching(paints, faces, stock, shot) }
  claim leaves_none_out(result, faces, stock, shot)

  palette.widest(stock).filter(paints => {
    palette.has(paints, faces[shot.end].batch)
      and shot.pins.all((_, id) => palette.has(paints, faces[id].batch))
  })
}

// A stage for each frame, whose tolls favour the faces that are nearest to its aim.
pub fn stages(
  faces: [Face],
  stock: Stock,
  shot: Shot,
  paints: Palette,
  aims: [Aim],
  legs: [Leg] = [],
  avoid: [Int] = [],
) -> List<Stage> {
  require shot.is_in(faces)
  require aims.size == shot.frames
  claim never panics
  claim describes(result, faces, stock, shot, paints, legs)

  open = open_faces(faces, stock, shot, paints)
  List.filled_by(shot.frames, frame => {
    here = legs.filter(leg => leg.covers(frame))
    Stage {
      stride: aims[frame].stride,
      longest: here.map(leg => leg.limit).min() else shot.step_limit,
      tolls: List.filled_by(faces.size, id => {
        if not open[frame][id] { return none }
        if not here.all(leg => plan.allows(leg.scope, faces, shot, leg.stretch, id)) { return none }
        distance = step(faces[id].pose, aims[frame].pose)
        straying = distance * distance / evenness_weight
        if avoid.has(id) { straying + repeat_toll } else { straying }
      }),
    }
  })
}

// For each frame, whether each face may go on it, whatever is on the frames beside it.
pub fn open_faces(faces: [Face], stock: Stock, shot: Shot, paints: Palette) -> List<List<Bool>> {
  require shot.is_in(faces)
  claim never panics
  claim result.size == shot.frames and reach.is_grid(faces, result)
  claim every frame, row in result {
    every id, is_open in row { is_open == fits(faces, stock, shot, paints, frame, id) }
  }

  usable = List.filled_by(faces.size, id => {
    palette.has(paints, faces[id].batch) and not stock.is_out(id)
  })

  List.filled_by(shot.frames, frame => {
    (mouth, pinned) = (shot.mouth_on(frame), shot.pin_on(frame))
    List.filled_by(faces.size, id => {
      usable[id]
        and (frame != 0 or id == shot.start)
        and (frame != shot.frames - 1 or id == shot.end)
        and (pinned is none or pinned == id)
        and (mouth is none or faces[id].pose.mouth() == mouth)
    })
  })
}
