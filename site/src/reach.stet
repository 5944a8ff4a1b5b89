// Finds how many frames can be filled, and how small the steps can be, without choosing the faces.
// That's many times quicker than finding a route, and it's all that most searches need to know.
import ./face { Face, step }
import ./rules { steps_within }
import ./shot { loosest_limit }
import ./swaps { Swaps }

part proofs/reach

// Each frame has a row, which says whether each face may go on it.
pub spec fn is_grid(faces: [Face], open: [List<Bool>]) -> Bool {
  every row in open { row.size == faces.size }
}

// Whether these faces could go on the first frames, with no step over the limit.
pub spec fn is_way(faces: [Face], open: [List<Bool>], limit: Int, ids: [Int]) -> Bool {
  ids.size <= open.size
    and (every frame, id in ids {
      0 <= id < open[frame].size and id < faces.size and open[frame][id]
    })
    and steps_within(faces, ids, limit)
}

pub data Reach {
  // How many frames can be filled, from the first one on.
  frames: Int,
  // The lowest limit that fills them.
  limit: Int,
}

// It tries the limits from `floor` up to that of the swaps. The higher the floor, the quicker it
// is.
pub fn measure(swaps: Swaps, open: [List<Bool>], floor: Int) -> Reach {
  proved require is_grid(swaps.faces, open) and 0 <= floor <= swaps.limit <= loosest_limit
  claim never panics
  claim floor <= result.limit <= swaps.limit
  claim any ids: List<Int> {
    is_way(swaps.faces, open, result.limit, ids) and ids.size == result.frames
  }

  claim every limit in floor..=swaps.limit {
    every ids: List<Int> {
      if is_way(swaps.faces, open, limit, ids) {
        ids.size < result.frames or (ids.size == result.frames and result.limit <= limit)
      }
    }
  }

  var reach = Reach { frames: 0, limit: floor }

  // The lowest limit that gets each face onto the latest frame.
  var needs: List<Int?> = List.filled(swaps.faces.size, some(floor))
  prove every limit in floor..=swaps.limit { is_way(swaps.faces, open, limit, []) }
  for frame, row in open {
    // So far, each face's need is the lowest limit of any way that ends on it.
    invariant reach.frames == frame and are_needs(needs, swaps, open, floor, frame)
    invariant is_least(reach, swaps, open, floor)

    next = advance(needs, swaps, row, floor)
    proof needs_advance(needs, next, swaps, open, floor, frame)
    limit = least(next) else {
      proof nothing_gets_further(next, swaps, open, floor, frame + 1)
      return reach
    }

    (needs, reach) = (next, Reach { frames: frame + 1, limit })
    proof least_need_is_least(needs, reach, swaps, open, floor)
  }

  reach
}

fn advance(before: [Int?], swaps: Swaps, row: [Bool], floor: Int) -> List<Int?> {
  proved require are_in_range(before, swaps, floor) and row.size == before.size
  claim never panics
  claim are_in_range(result, swaps, floor) and come_next(before, result, swaps, row, floor)

  bottom = least(before) else floor
  List.filled_by(row.size, id => if row[id] {
    need_to_reach(id, before, swaps, floor, bottom)
  } else {
    none
  })
}

// No face needs less than `bottom`, so there's no use in looking further once that's found.
fn need_to_reach(id: Int, before: [Int?], swaps: Swaps, floor: Int, bottom: Int) -> Int? {
  proved require every need in before {
    if need is some(limit) { bottom <= limit }
  }

  proved require are_in_range(before, swaps, floor) and 0 <= id < before.size
  claim never panics
  claim if result is some(need) { floor <= need <= swaps.limit }
  claim every limit in floor..=swaps.limit {
    is_met(result, limit) == can_step_to(id, before, swaps.faces, limit)
  }

  // Holding a face needs no step at all.
  var lowest = before[id] else (swaps.limit + 1)
  for at, link in swaps.links[id] {
    invariant floor <= lowest <= swaps.limit + 1
    invariant lowest > swaps.limit or can_step_to(id, before, swaps.faces, lowest)
    invariant every done in swaps.links[id][..at] {
      if before[done.from] is some(need) { lowest <= max(need, done.length) }
    }

    if lowest <= bottom { break }
    if link.length >= lowest { continue }
    lowest = min(lowest, max(before[link.from] else continue, link.length))
  }

  if lowest <= swaps.limit { lowest } else { none }
}

fn least(needs: [Int?]) -> Int? {
  claim result is none or needs.has(result)
  claim every need in needs {
    if need is some(limit) { is_met(result, limit) }
  }

  needs.filter_map(need => need).min()
}
