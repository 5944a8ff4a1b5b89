// The order in which a loop shows its frames.

// A loop lingers for this many extra ticks on its first and last faces, so that they can be read.
const rest = 4

// The frame to show on each tick of one loop. Frames that have no face are skipped.
pub fn ticks(cells: [Int?], rewinds: Bool) -> List<Int> {
  frames = List.filled_by(cells.size, frame => frame).filter(frame => cells[frame] is not none)
  [first, .., last] = frames else return [frames.first() else 0]
  forward = List.filled(rest, first) + frames + List.filled(rest, last)
  if rewinds { forward + frames[1..frames.size - 1].reversed() } else { forward }
}

// The next frame that has a face, going forward for 1 and backward for -1, and round at the ends.
pub fn neighbour(cells: [Int?], frame: Int, direction: Int) -> Int {
  for distance in 1..=cells.size {
    other = (frame + distance * direction).floor_mod(cells.size)
    if cells[other] is not none { return other }
  }

  frame
}
