// Shots on the real library whose faces used to go out of their way. Lengths are in tenths of a
// millimetre.
import ./expressions { Expression }
import ./face { Face }
import ./library
import ./reading { sizes_between }
import ./search
import ./shot { FrameCount, Shot, StepLimit }
import ./stock { opening_stock }

fn between(start: Expression, end: Expression, frames: FrameCount, step_limit: StepLimit) -> Shot {
  Shot { start: start.face(), end: end.face(), frames, step_limit }
}

fn found_for(shot: Shot) -> List<List<Face>> {
  search.sequences(library.faces, opening_stock(), shot)
    .map(sequence => sequence.ids.map(id => library.faces[id]))
}

test "from Astonished to Curious, the lips stay pursed and the brows stay raised" {
  found = found_for(between(:astonished, :curious, 16, each(30, 40, 80)))
  for face in found.flat_map(faces => faces) {
    expect 134 <= face.pose.lip_width <= 154 and 12 <= face.pose.brow_lift <= 39
  }

  expect found[0] == found_for(between(:astonished, :curious, 16, 30))[0]
  expect sizes_between(found[0]).all(size => size <= 30)
}
