// Finds how many frames can be filled, and how small the steps can be, without choosing the faces.
// That's many times quicker than finding a route, and it's all that most searches need to know.
import ./face { Face, step }
import ./rules { steps_within }
import ./shot { loosest_limit }
import ./steps { Steps }

part proofs/reach

// Each frame has a row, which says whether each face may go on it.
pub spec fn is_grid(faces: [Face], open: [List<Bool>]) -> Bool {
  every row in open { row.size == faces.size }
}

// Whether these faces could go on the first frames, with no step over the limit.
pub spec fn is_way(faces: [Face], open: [List<Bool>], limit: Int, ids: [Int]) -> Bool {
  ids.size <= open.size
    and (every frame, id in ids {
      0 <= id < open[frame].size and id < faces.size and open[frame][id]
    })
    and steps_within(faces, ids, limit)
}

pub data Reach {
  // How many frames can be filled, from the first one on.
  frames: Int,
  // The lowest limit that fills them.
  limit: Int,
}

// It tries the limits from `floor` up to `steps.limit`. The higher the floor, the quicker it is.
pub fn measure(steps: Steps, open: [List<Bool>], floor: Int) -> Reach {
  proved require is_grid(steps.faces, open) and 0 <= floor <= steps.limit <= loosest_limit
  claim never panics
  claim floor <= result.limit <= steps.limit
  claim any ids: List<Int> {
    is_way(steps.faces, open, result.limit, ids) and ids.size == result.frames
  }

  claim every limit in floor..=steps.limit {
    every ids: List<Int> {
      if is_way(steps.faces, open, limit, ids) {
        ids.size < result.frames or (ids.size == result.frames and result.limit <= limit)
      }
    }
  }

  var reach = Reach { frames: 0, limit: floor }

  // The lowest limit that gets each face onto the latest frame.
  var needs: List<Int?> = List.filled(steps.faces.size, some(floor))
  prove every limit in floor..=steps.limit { is_way(steps.faces, open, limit, []) }
  for frame, row in open {
    // So far, each face's need is the lowest limit of any way that ends on it.
    invariant reach.frames == frame and are_needs(needs, steps, open, floor, frame)
    invariant is_least(reach, steps, open, floor)

    next = advance(needs, steps, row, floor)
    proof needs_advance(needs, next, steps, open, floor, frame)
    limit = least(next) else {
      proof nothing_gets_further(next, steps, open, floor, frame + 1)
      return reach
    }

    (needs, reach) = (next, Reach { frames: frame + 1, limit })
    proof least_need_is_least(needs, reach, steps, open, floor)
  }

  reach
}

fn advance(before: [Int?], steps: Steps, row: [Bool], floor: Int) -> List<Int?> {
  proved require are_in_range(before, steps, floor) and row.size == before.size
  claim never panics
  claim are_in_range(result, steps, floor) and come_next(before, result, steps, row, floor)

  bottom = least(before) else floor
  List.filled_by(row.size, id => if row[id] {
    need_to_reach(id, before, steps, floor, bottom)
  } else {
    none
  })
}

// No face needs less than `bottom`, so there's no use in looking further once that's found.
fn need_to_reach(id: Int, before: [Int?], steps: Steps, floor: Int, bottom: Int) -> Int? {
  proved require every need in before {
    if need is some(limit) { bottom <= limit }
  }

  proved require are_in_range(before, steps, floor) and 0 <= id < before.size
  claim never panics
  claim if result is some(need) { floor <= need <= steps.limit }
  claim every limit in floor..=steps.limit {
    is_met(result, limit) == can_step_to(id, before, steps.faces, limit)
  }

  // Holding a face needs no step at all.
  var lowest = before[id] else (steps.limit + 1)
  for at, link in steps.links[id] {
    invariant floor <= lowest <= steps.limit + 1
    invariant lowest > steps.limit or can_step_to(id, before, steps.faces, lowest)
    invariant every done in steps.links[id][..at] {
      if before[done.from] is some(need) { lowest <= max(need, done.length) }
    }

    if lowest <= bottom { break }
    if link.length >= lowest { continue }
    lowest = min(lowest, max(before[link.from] else continue, link.length))
  }

  if lowest <= steps.limit { lowest } else { none }
}

fn least(needs: [Int?]) -> Int? {
  claim result is none or needs.has(result)
  claim every need in needs {
    if need is some(limit) { is_met(result, limit) }
  }

  needs.filter_map(need => need).min()
}
