// Shots and faces from the real library, for any test to start from.
import ./expressions { Expression }
import ./face { Face }
import ./library
import ./search
import ./shot { FrameCount, Shot, StepLimit }
import ./stock { opening_stock }

pub fn between(
  start: Expression,
  end: Expression,
  frames: FrameCount,
  step_limit: StepLimit,
) -> Shot {
  Shot { start: start.face(), end: end.face(), frames, step_limit }
}

// Each sequence's faces, with the opening marks.
pub fn found_for(shot: Shot) -> List<List<Face>> {
  search.sequences(library.faces, opening_stock(), shot)
    .map(sequence => sequence.ids.map(id => library.faces[id]))
}

pub fn face_coded(code: Str) -> Face {
  (box, slot) = code.cut('-')
  library.faces[((box.to_int() else 0) - 1) * 24 + (slot?.to_int() else 0) - 1]
}
