import ./puzzles { distance, face_with }

type Jaw = Int where 0 <= it <= 60
type Floor = Int where 0 <= it <= 30

test "the reach is the one that trying every way finds" (
  jaws: [Jaw; 4],
  rows: [[Bool; 4]; 4],
  floor: Floor,
) {
  faces = List.filled_by(4, id => face_with(id, jaws[id]))
  open = rows.map(row => row.map(is_open => is_open))

  // Each way has its last face and its largest step.
  var ways = faces.filter(face => open[0][face.id]).map(face => (face, floor))
  var expected = Reach { frames: if ways.is_empty() { 0 } else { 1 }, limit: floor }
  for row in open[1..] {
    ways = ways.flat_map(((last, largest)) => {
      faces
        .filter(face => row[face.id] and distance(last, face) <= 30)
        .map(face => (face, max(largest, distance(last, face))))
    })

    expected = Reach { frames: expected.frames + 1, limit: ways.map(way => way.1).min() else break }
  }

  expect measure(Steps(faces, 30), open, floor) == expected
}

test "more frames allow smaller steps, down to the closest that the library has" {
  faces = List.filled_by(5, id => face_with(id, id * 10))
  (between, frames, limit) = each((0, 1, 0), (1, 3, 20), (2, 4, 20), (3, 5, 10), (9, 11, 10))
  only = List.filled_by(5, wanted => List.filled_by(5, id => id == wanted))
  open = [only[0]] + List.filled(between, List.filled(5, true)) + [only[4]]
  expect measure(Steps(faces, 30), open, 0) == Reach { frames, limit }
}
