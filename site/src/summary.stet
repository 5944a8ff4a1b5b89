// The figures that the page gives for a sequence of the library's faces.
import ./face { step }
import ./library
import ./search { Sequence }

// The size of each swap, in order.
pub fn steps(ids: [Int]) -> List<Int> {
  List.filled_by(
    max(0, ids.size - 1),
    at => step(library.faces[ids[at]].pose, library.faces[ids[at + 1]].pose),
  )
}

// The smallest and the largest swap.
pub fn step_range(ids: [Int]) -> (Int, Int) {
  sizes = steps(ids)
  (sizes.min() else 0, sizes.max() else 0)
}

// The sequence whose largest and smallest swaps are closest. A tie goes to the earlier one.
pub fn evenest(sequences: [Sequence]) -> Sequence? {
  sequences.min_by(sequence => {
    (smallest, largest) = step_range(sequence.ids)
    largest - smallest
  })
}
