// Turns a sequence into an errand: the boxes to take down, and the faces to lift out of each.
import ./expressions { name_of }
import ./library { box_of, shelf_of, slot_of }

// The boxes in the order that they stand on the wall, each once.
pub fn boxes(ids: [Int]) -> List<Int> {
  claim every id in ids { result.has(box_of(id)) }
  claim every box in result {
    any id in ids { box_of(id) == box }
  }

  Set.of(ids.map(id => box_of(id))).keys().sorted()
}

// A face that's on several frames is fetched once.
pub fn faces_in(box: Int, ids: [Int]) -> List<Int> {
  claim every id in ids {
    if box_of(id) == box { result.has(id) }
  }

  claim every id in result { ids.has(id) and box_of(id) == box }

  Set.of(ids.filter(id => box_of(id) == box)).keys().sorted()
}

// Where a face is used, as in "frame 3" or "frames 3, 4".
pub fn frames_of(id: Int, ids: [Int]) -> Text {
  numbers = List.filled_by(ids.size, frame => frame + 1).filter(number => ids[number - 1] == id)
  noun = if numbers.size == 1 { "frame" } else { "frames" }
  "{noun} {numbers.map(number => "{number}").join(", ")}"
}

// The list as plain text, for a message to whoever does the fetching.
pub fn as_text(ids: [Int]) -> Text {
  [first, .., last] = ids else return ""
  lines = boxes(ids).map(box => {
    slots = faces_in(box, ids).map(id => "slot {slot_of(id)} ({frames_of(id, ids)})")
    "Box {box}, shelf {shelf_of(box)}: {slots.join("; ")}"
  })

  "Wren, {name_of(first)} to {name_of(last)}, {ids.size} frames\n{lines.join("\n")}"
}
