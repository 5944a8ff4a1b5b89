// The figures that the page gives for a sequence of the library's faces.
import ./face { step, travel }
import ./guide { Style }
import ./library
import ./search { Sequence }
import ./shot { Shot }

// One part leads if it's ahead of the other by this share of the shot.
const clear_lead = 0.08

// The size of each step, in order.
pub fn steps(ids: [Int]) -> List<Int> {
  List.filled_by(
    max(0, ids.size - 1),
    at => step(library.faces[ids[at]].pose, library.faces[ids[at + 1]].pose),
  )
}

// The smallest and the largest step.
pub fn step_range(ids: [Int]) -> (Int, Int) {
  sizes = steps(ids)
  (sizes.min() else 0, sizes.max() else 0)
}

// The sequence whose largest and smallest steps are closest. A tie goes to the earlier one.
pub fn evenest(sequences: [Sequence]) -> Sequence? {
  sequences.min_by(sequence => {
    (smallest, largest) = step_range(sequence.ids)
    largest - smallest
  })
}

// The style that a sequence really has. The library can't always supply the one that was aimed for.
pub fn style_of(ids: [Int]) -> Style {
  travels = List.filled_by(
    max(0, ids.size - 1),
    at => travel(library.faces[ids[at]].pose, library.faces[ids[at + 1]].pose),
  )
  brows = midpoint(travels.map(it => it.brows)) else return :together
  mouth = midpoint(travels.map(it => it.jaw + it.lips)) else return :together
  if (brows - mouth).abs() < clear_lead { return :together }
  if brows < mouth { :brows_first } else { :mouth_first }
}

// When a part does its moving on average, as a share of the shot. It's none if the part stays
// still.
fn midpoint(moves: [Int]) -> F64? {
  if moves.sum() == 0 { return none }
  weighted = List.filled_by(moves.size, at => at * moves[at]).sum()
  F64(weighted) / F64(moves.sum() * moves.size)
}

// A letter for the style that was aimed for, which tells the sequences apart, and the real style.
pub fn title(sequence: Sequence) -> Text {
  "{["A", "B", "C"][Int(sequence.style)]} · {style_of(sequence.ids).label}"
}

// The warning on a sequence that's off course. In a shot with pins, it says where.
pub fn off_course_mark(sequence: Sequence, shot: Shot) -> Text? {
  spans = sequence.off_course.map(stretch => "{stretch.from + 1} to {stretch.to + 1}")
  last = try spans.last()
  if shot.pins.is_empty() { return "Goes out of its way" }
  earlier = if spans.size > 1 { "{spans[..spans.size - 1].join(", ")} and " } else { "" }
  "Goes out of its way in frames {earlier}{last}"
}
