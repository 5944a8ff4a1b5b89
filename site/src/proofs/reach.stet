// Why the limit that each face needs, worked out a frame at a time, is the lowest over all ways.
part of reach

spec fn is_met(need: Int?, limit: Int) -> Bool { need is some(lowest) and lowest <= limit }

spec fn are_in_range(needs: [Int?], steps: Steps, floor: Int) -> Bool {
  0 <= floor <= steps.limit <= loosest_limit
    and needs.size == steps.faces.size
    and every need in needs {
      if need is some(limit) { floor <= limit <= steps.limit }
    }
}

spec fn can_step_to(id: Int, before: [Int?], faces: [Face], limit: Int) -> Bool {
  any from, need in before {
    is_met(need, limit) and step(faces[from].pose, faces[id].pose) <= limit
  }
}

spec fn come_next(before: [Int?], after: [Int?], steps: Steps, row: [Bool], floor: Int) -> Bool {
  every id, need in after {
    every limit in floor..=steps.limit {
      is_met(need, limit) == (row[id] and can_step_to(id, before, steps.faces, limit))
    }
  }
}

// Whether some way through this many frames ends on a face. With no frames, any face counts.
spec fn gets_to(id: Int, faces: [Face], open: [List<Bool>], limit: Int, frames: Int) -> Bool {
  any ids: List<Int> {
    is_way(faces, open, limit, ids)
      and ids.size == frames
      and (frames == 0 or ids[frames - 1] == id)
  }
}

spec fn are_needs(
  needs: [Int?],
  steps: Steps,
  open: [List<Bool>],
  floor: Int,
  frames: Int,
) -> Bool {
  are_in_range(needs, steps, floor) and every id, need in needs {
    every limit in floor..=steps.limit {
      is_met(need, limit) == gets_to(id, steps.faces, open, limit, frames)
    }
  }
}

// Whether some way has the reach's frames within its limit, and none has them within a lower one.
spec fn is_least(reach: Reach, steps: Steps, open: [List<Bool>], floor: Int) -> Bool {
  floor <= reach.limit <= steps.limit
    and (any ids: List<Int> {
      is_way(steps.faces, open, reach.limit, ids) and ids.size == reach.frames
    })
    and every limit in floor..=steps.limit {
      every ids: List<Int> {
        if is_way(steps.faces, open, limit, ids) and ids.size == reach.frames {
          reach.limit <= limit
        }
      }
    }
}

proof fn one_more_frame(id: Int, faces: [Face], open: [List<Bool>], limit: Int, frames: Int) {
  require is_grid(faces, open) and 0 <= frames < open.size and 0 <= id < faces.size and limit >= 0
  claim gets_to(id, faces, open, limit, frames + 1)
    == (open[frames][id] and any from in 0..faces.size {
      gets_to(from, faces, open, limit, frames) and step(faces[from].pose, faces[id].pose) <= limit
    })

  prove every ids: List<Int> {
    if is_way(faces, open, limit, ids) and ids.size == frames + 1 and ids[frames] == id {
      from = ids[max(frames - 1, 0)]
      is_way(faces, open, limit, ids[..frames])
        and gets_to(from, faces, open, limit, frames)
        and step(faces[from].pose, faces[id].pose) <= limit
    }
  }

  prove every ids: List<Int> {
    if is_way(faces, open, limit, ids)
        and ids.size == frames
        and open[frames][id]
        and (frames == 0 or step(faces[ids[frames - 1]].pose, faces[id].pose) <= limit) {
      is_way(faces, open, limit, ids + [id]) and gets_to(id, faces, open, limit, frames + 1)
    }
  }
}

proof fn needs_advance(
  before: [Int?],
  after: [Int?],
  steps: Steps,
  open: [List<Bool>],
  floor: Int,
  frames: Int,
) {
  require is_grid(steps.faces, open) and 0 <= frames < open.size
  require are_needs(before, steps, open, floor, frames) and are_in_range(after, steps, floor)
  require come_next(before, after, steps, open[frames], floor)
  claim are_needs(after, steps, open, floor, frames + 1)

  prove every id, need in after {
    every limit in floor..=steps.limit {
      is_met(need, limit) == gets_to(id, steps.faces, open, limit, frames + 1)
    }
  } by {
    one_more_frame(id, steps.faces, open, limit, frames)
  }
}

proof fn nothing_gets_further(
  needs: [Int?],
  steps: Steps,
  open: [List<Bool>],
  floor: Int,
  frames: Int,
) {
  require frames > 0 and are_needs(needs, steps, open, floor, frames)
  require every need in needs { need is none }
  claim every limit in floor..=steps.limit {
    every ids: List<Int> {
      if is_way(steps.faces, open, limit, ids) { ids.size < frames }
    }
  } by {
    if ids.size >= frames {
      prove is_way(steps.faces, open, limit, ids[..frames])
      prove gets_to(ids[frames - 1], steps.faces, open, limit, frames)
    }
  }
}

proof fn least_need_is_least(
  needs: [Int?],
  reach: Reach,
  steps: Steps,
  open: [List<Bool>],
  floor: Int,
) {
  require reach.frames > 0 and are_needs(needs, steps, open, floor, reach.frames)
  require needs.has(reach.limit)
  require every need in needs {
    if need is some(limit) { reach.limit <= limit }
  }

  claim is_least(reach, steps, open, floor)

  prove every limit in floor..=steps.limit {
    every ids: List<Int> {
      if is_way(steps.faces, open, limit, ids) and ids.size == reach.frames {
        gets_to(ids[reach.frames - 1], steps.faces, open, limit, reach.frames)
          and is_met(needs[ids[reach.frames - 1]], limit)
      }
    }
  }
}
