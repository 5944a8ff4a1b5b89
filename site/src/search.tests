import ./puzzles {
  Puzzle, every_sequence, face_with, flickers, notches, openings, span_is_on_course, spans,
  stays_on_course,
}

fn ids_found(faces: [Face], stock: Stock, shot: Shot) -> List<List<Int>> {
  sequences(faces, stock, shot).map(sequence => sequence.ids)
}

test "the search finds a sequence just when trying them all does" (puzzle: Puzzle) {
  (faces, stock, shot) = (puzzle.faces(), puzzle.stock(), each(puzzle.shots()))
  all = every_sequence(faces, stock, shot)
  found = ids_found(faces, stock, shot)
  expect found.is_empty() == all.is_empty()
  expect found.all(ids => all.has(ids)) and Set.of(found).size == found.size
}

test "if trying them all finds a sequence on course, the search gives no other kind" (
  puzzle: Puzzle,
) {
  (faces, stock, shot) = (puzzle.faces(), puzzle.stock(), each(puzzle.shots()))
  if every_sequence(faces, stock, shot).any(ids => stays_on_course(faces, shot, ids)) {
    expect ids_found(faces, stock, shot).all(ids => stays_on_course(faces, shot, ids))
  }
}

test "no sequence flickers" (puzzle: Puzzle) {
  (faces, shot) = (puzzle.faces(), each(puzzle.shots()))
  for frames in [shot.frames, 9] {
    longer = shot.with_frames(frames)
    expect not ids_found(faces, puzzle.stock(), longer).any(ids => flickers(faces, longer, ids))
  }
}

test "a sequence is marked just when it's off course" (puzzle: Puzzle) {
  (faces, shot) = (puzzle.faces(), each(puzzle.shots()))
  for sequence in sequences(faces, puzzle.stock(), shot) {
    expect sequence.is_off_course() == not stays_on_course(faces, shot, sequence.ids)
    expect sequence.off_course.map(stretch => (Int(stretch.from), Int(stretch.to)))
      == spans(shot).filter(span => not span_is_on_course(faces, shot, sequence.ids, span))
  }
}

test "the limit for staying on course is the lowest at which trying them all finds a way" (
  puzzle: Puzzle,
) {
  (faces, stock, shot) = (puzzle.faces(), puzzle.stock(), each(puzzle.shots()))
  expect limit_for_course(faces, stock, shot) == notches.first_where(step_limit => {
    every_sequence(faces, stock, Shot { ..shot, step_limit })
      .any(ids => stays_on_course(faces, shot, ids))
  })
}

test "a blocked search gets as far as any opening does" (puzzle: Puzzle) {
  (faces, stock, shot) = (puzzle.faces(), puzzle.stock(), each(puzzle.shots()))
  ids = route_in_best_palette(Steps(faces, shot.step_limit), stock, shot, [], :together, [])
  expect openings(faces, stock, shot, ids.size).has(ids)
  if ids.size < shot.frames { expect openings(faces, stock, shot, ids.size + 1).is_empty() }
}

test "of the sequences that work, the evenest comes first" {
  faces = List.filled_by(13, id => face_with(id, id * 5))
  shot = Shot { start: 0, end: 12, frames: 5, step_limit: 40 }
  expect ids_found(faces, Stock {}, shot)[0] == [0, 3, 6, 9, 12]
}

test "mismatched batches aren't mixed, even with another batch between them" {
  faces = [
    face_with(0, 0), face_with(1, 20, :rose), face_with(2, 40), face_with(3, 60, :honey),
    face_with(4, 80),
  ]
  shot = Shot { start: 0, end: 4, frames: 5, step_limit: 20 }
  var stock = Stock {}
  expect ids_found(faces, stock, shot) == [[0, 1, 2, 3, 4]]
  stock.mark(:honey, :rose, true)
  expect ids_found(faces, stock, shot).is_empty()
}

test "a face is held when the library has nothing finer" {
  faces = [face_with(0, 0), face_with(1, 18)]
  found = ids_found(faces, Stock {}, Shot { start: 0, end: 1, frames: 4, step_limit: 20 })
  expect found[0] == [0, 0, 1, 1]
}
