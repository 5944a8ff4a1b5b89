// Measures a row of faces. It shares no code with the page, so that a slip can't change both.
import ./face { Face }

// The sizes of the steps between some faces, in tenths of a millimetre.
pub fn sizes_between(faces: [Face]) -> List<Int> {
  List.filled_by(faces.size - 1, at => {
    (a, b) = (faces[at].pose, faces[at + 1].pose)
    [
      a.jaw - b.jaw,
      a.lip_width - b.lip_width,
      a.lip_curl - b.lip_curl,
      a.brow_lift - b.brow_lift,
      a.brow_tilt - b.brow_tilt,
    ].sum(change => change.abs())
  })
}

// The largest step between two frames, which count from 1.
pub fn largest_step(faces: [Face], from: Int, to: Int) -> Int {
  sizes_between(faces[from - 1..to]).max() else 0
}

// Whether a face that has been left is used again. That's a flicker if there are no pins or mouths.
pub fn has_flicker(faces: [Face]) -> Bool {
  var runs = faces.map(face => face.id)
  runs.dedup()
  Set.of(runs).size < runs.size
}

pub fn in_mm(tenths: Int) -> Text { "{tenths / 10}.{tenths % 10}" }
