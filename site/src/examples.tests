import ./library
import ./measuring { has_flicker }
import ./samples { found_for }
import ./search
import ./stock

test "every example offers a choice of sequences, but for the one that shows a blockage" (
  example: Example,
) {
  found = search.sequences(library.faces, stock.opening_stock(), example.shot())
  expect found.size == match example {
    :too_quick => 0
    // On course, leading with the brows gives the same faces as moving everything together.
    :wow => 2
    else => 3
  }

  if example is :good_news | :wow | :mum {
    expect not found.any(sequence => sequence.is_off_course())
  }
}

test "a shot with frames to spare holds faces, and never flickers" {
  for faces in found_for(between(:calm, :pleased, 16, 40, [])) {
    expect Set.of(faces.map(face => face.id)).size < 16 and not has_flicker(faces)
  }
}
