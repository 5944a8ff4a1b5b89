import ./library
import ./search
import ./stock

test "every example offers three sequences, but for the one that shows a blockage" (
  example: Example,
) {
  found = search.sequences(library.faces, stock.opening_stock(), example.shot())
  expect found.size == if example == :too_quick { 0 } else { 3 }
}
