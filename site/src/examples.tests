import ./library
import ./search
import ./stock

test "every example offers a choice of sequences, but for the one that shows a blockage" (
  example: Example,
) {
  found = search.sequences(library.faces, stock.opening_stock(), example.shot())
  expect found.size == match example {
    :too_quick => 0
    // On course, leading with the brows gives the same faces as moving everything together.
    :wow => 2
    else => 3
  }

  if example is :good_news | :wow | :mum {
    expect not found.any(sequence => sequence.is_off_course())
  }
}

test "a shot with frames to spare holds faces, and never goes back to an earlier one" {
  shot = between(:calm, :pleased, 16, 40, [])
  for sequence in search.sequences(library.faces, stock.opening_stock(), shot) {
    var swapped = copy sequence.ids
    swapped.dedup()
    expect swapped.size < 16 and Set.of(swapped).size == swapped.size
  }
}
