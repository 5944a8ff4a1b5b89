import ./puzzles { Puzzle, every_sequence, openings }

test "a shot is possible just when trying every sequence finds one" (puzzle: Puzzle) {
  (faces, stock, shot) = (puzzle.faces(), puzzle.stock(), each(puzzle.shots()))
  expect is_possible(Steps(faces, shot.step_limit), stock, shot)
    == not every_sequence(faces, stock, shot).is_empty()
}

test "the frames that can be filled are those of the longest opening" (puzzle: Puzzle) {
  (faces, stock, shot) = (puzzle.faces(), puzzle.stock(), each(puzzle.shots()))
  filled = frames_filled(Steps(faces, shot.step_limit), stock, shot)
  expect filled <= shot.frames and not openings(faces, stock, shot, filled).is_empty()
  if filled < shot.frames { expect openings(faces, stock, shot, filled + 1).is_empty() }
}
