// What makes a plan the best, and why the best in some palette is the best of all.
part of plan

pub spec fn is_allowed(scope: Scope, faces: [Face], shot: Shot, stretch: Stretch, id: Int) -> Bool {
  match scope {
    :held => id == stretch.start
    :on_course => rules.is_in_course(faces, shot, stretch, id)
    :anywhere => true
  }
}

// Whether these faces keep to each leg's scope and limit, as far as they go.
pub spec fn follows(legs: [Leg], faces: [Face], shot: Shot, ids: [Int]) -> Bool {
  every leg in legs {
    every frame in 1..ids.size {
      if leg.covers(frame) {
        is_allowed(leg.scope, faces, shot, leg.stretch, ids[frame])
          and step(faces[ids[frame - 1]].pose, faces[ids[frame]].pose) <= leg.limit
      }
    }
  }
}

// Whether there's a leg for each stretch, within the limit, which holds a face just where it must.
pub spec fn is_plan_for(legs: [Leg], shot: Shot) -> Bool {
  legs.size == stretches(shot).size and every at, leg in legs {
    leg.stretch == stretches(shot)[at]
      and leg.limit <= shot.step_limit
      and (leg.scope == :held) == rules.must_hold(leg.stretch, shot)
  }
}

pub spec fn is_best(legs: [Leg], faces: [Face], stock: Stock, shot: Shot) -> Bool {
  is_plan_for(legs, shot)
    and (any ids: List<Int> {
      keeps_rules(faces, stock, shot, ids) and follows(legs, faces, shot, ids)
    })
    and every ids: List<Int> {
      if keeps_rules(faces, stock, shot, ids) { is_unbeaten(legs, faces, shot, ids) }
    }
}

// Whether a sequence does no better than a plan: by the stretches that are off course, then by the
// whole shot's notch, and then by each stretch's in turn.
pub spec fn is_unbeaten(legs: [Leg], faces: [Face], shot: Shot, ids: [Int]) -> Bool {
  strays(legs) <= off_course_count(faces, shot, ids)
    and if strays(legs) == off_course_count(faces, shot, ids) {
      (every notch: StepLimit {
        if steps_within(faces, ids, notch) { largest(legs) <= notch }
      })
        and every at, leg in legs {
          every notch: StepLimit {
            if steps_within(faces, ids, largest(legs))
                and (every earlier in 0..at {
                  stretch_within(faces, legs[earlier].stretch, ids, legs[earlier].limit)
                })
                and stretch_within(faces, leg.stretch, ids, notch) {
              leg.limit <= notch
            }
          }
        }
    }
}
