// Finds how many frames can be filled, and how small the steps can be, without choosing the faces.
// That's many times quicker than finding a route, and it's all that most searches need to know.
import ./face { Face, step }
import ./route { Link }
import ./rules { steps_within }
import ./swaps { Swaps }

// Each frame has a row, which says whether each face may go on it.
pub spec fn is_grid(faces: [Face], open: [List<Bool>]) -> Bool {
  every row in open { row.size == faces.size }
}

// Whether these faces could go on the first frames, with no step over the limit.
pub spec fn is_way(faces: [Face], open: [List<Bool>], limit: Int, ids: [Int]) -> Bool {
  ids.size <= open.size
    and (every frame, id in ids {
      0 <= id < open[frame].size and id < faces.size and open[frame][id]
    })
    and steps_within(faces, ids, limit)
}

pub data Reach {
  // How many frames can be filled, from the first one on.
  frames: Int,
  // The lowest limit that fills them.
  limit: Int,
}

// It tries the limits from `floor` up to that of the swaps. The higher the floor, the quicker it
// is.
pub fn measure(swaps: Swaps, open: [List<Bool>], floor: Int) -> Reach {
  proved require is_grid(swaps.faces, open) and 0 <= floor <= swaps.limit
  claim never panics
  claim floor <= result.limit <= swaps.limit
  claim any ids: List<Int> {
    is_way(swaps.faces, open, result.limit, ids) and ids.size == result.frames
  }

  claim every limit in floor..=swaps.limit {
    every ids: List<Int> {
      if is_way(swaps.faces, open, limit, ids) {
        ids.size < result.frames or (ids.size == result.frames and result.limit <= limit)
      }
    }
  }

  var reach = Reach { frames: 0, limit: floor }

  // The lowest limit that gets each face onto the latest frame.
  var needs: List<Int?> = List.filled(swaps.faces.size, some(floor))
  for row in open {
    needs = List.filled_by(row.size, id => {
      if row[id] { need_to_reach(id, swaps.links[id], needs, floor) } else { none }
    })

    limit = needs.filter_map(need => need).min() else break
    reach = Reach { frames: reach.frames + 1, limit }
  }

  reach
}

fn need_to_reach(id: Int, ways_in: [Link], before: [Int?], floor: Int) -> Int? {
  // Holding a face needs no step at all.
  var least = before[id]
  for link in ways_in {
    if least == floor { break }
    need = max(before[link.from] else continue, link.length)
    if least is some(earlier) and earlier <= need { continue }
    least = need
  }

  least
}
