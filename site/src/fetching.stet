// Turns a sequence into the boxes to take down, and the faces to lift out of each.
import ./expressions { name_of }
import ./library { box_of, boxes_per_shelf, shelf_of, slot_of, slots_per_box }
import ./search { Sequence }
import ./shot { Shot }
import ./summary { off_course_mark }

// Everything here is numbered from 1, as it is on the page.
pub data BoxToFetch { key number: Int, shelf: Int, picks: List<Pick> }
pub data Pick { key id: Int, slot: Int, frames: List<Int> }

// The boxes in the order that they stand on the wall, each with its faces in the order of their
// slots. A face that's on several frames is fetched once.
pub fn boxes_to_fetch(ids: [Int]) -> List<BoxToFetch> {
  require every id in ids { id >= 0 }
  claim never panics

  // Each box is listed once, on the shelf where it stands, and is worth taking down.
  claim every later, box in result {
    every earlier in 0..later { result[earlier].number < box.number }
  }

  claim every box in result {
    (box.shelf - 1) * boxes_per_shelf < box.number <= box.shelf * boxes_per_shelf
      and not box.picks.is_empty()
  }

  // Each face is listed once, under the box and the slot that it's kept in, with just its frames.
  claim every box in result {
    every later, pick in box.picks {
      every earlier in 0..later { box.picks[earlier].slot < pick.slot }
    }
  }

  claim every box in result {
    every pick in box.picks {
      1 <= pick.slot <= slots_per_box
        and pick.id == face_at(box.number, pick.slot)
        and not pick.frames.is_empty()
        and are_frames_of(pick.frames, pick.id, ids)
    }
  }

  // Whoever follows the list leaves no frame bare, and puts no wrong face on one.
  claim every at, _ in ids {
    any box in result {
      any pick in box.picks { pick.frames.has(at + 1) }
    }
  }

  claim every box in result {
    every pick in box.picks {
      every frame in pick.frames {
        1 <= frame <= ids.size and ids[frame - 1] == face_at(box.number, pick.slot)
      }
    }
  }

  boxes(ids)
    .map(number => BoxToFetch { number, shelf: shelf_of(number), picks: picks_in(number, ids) })
}

// The library's faces fill the slots of box 1 in order, then those of box 2, and so on.
pub spec fn face_at(box: Int, slot: Int) -> Int { (box - 1) * slots_per_box + slot - 1 }

// Whether these are all the frames that a face is on, in order and once each.
pub spec fn are_frames_of(frames: [Int], id: Int, ids: [Int]) -> Bool {
  is_rising(frames)
    and (every frame in frames { 1 <= frame <= ids.size and ids[frame - 1] == id })
    and (every at, other in ids {
      if other == id { frames.has(at + 1) }
    })
}

pub spec fn is_rising(numbers: [Int]) -> Bool {
  every later in 0..numbers.size {
    every earlier in 0..later { numbers[earlier] < numbers[later] }
  }
}

// The boxes in the order that they stand on the wall, each once.
pub fn boxes(ids: [Int]) -> List<Int> {
  claim every id in ids { result.has(box_of(id)) }
  claim every box in result {
    any id in ids { box_of(id) == box }
  }

  claim is_rising(result)

  Set.of(ids.map(id => box_of(id))).keys().sorted()
}

fn picks_in(box: Int, ids: [Int]) -> List<Pick> {
  require every id in ids { id >= 0 }
  claim every later, pick in result {
    every earlier in 0..later { result[earlier].slot < pick.slot }
  }

  claim every pick in result {
    1 <= pick.slot <= slots_per_box
      and pick.id == face_at(box, pick.slot)
      and ids.has(pick.id)
      and are_frames_of(pick.frames, pick.id, ids)
  }

  claim every id in ids {
    if box_of(id) == box {
      any pick in result { pick.id == id }
    }
  }

  faces_in(box, ids).map(id => Pick { id, slot: slot_of(id), frames: frames_of(id, ids) })
}

fn faces_in(box: Int, ids: [Int]) -> List<Int> {
  claim every id in ids {
    if box_of(id) == box { result.has(id) }
  }

  claim every id in result { ids.has(id) and box_of(id) == box }
  claim is_rising(result)

  Set.of(ids.filter(id => box_of(id) == box)).keys().sorted()
}

fn frames_of(id: Int, ids: [Int]) -> List<Int> {
  claim are_frames_of(result, id, ids)

  var frames = List<Int>()
  for at, other in ids {
    if other == id { frames.push(at + 1) }
  }

  frames
}

// Where a face is used, as in "frame 3" or "frames 3, 4".
pub fn Pick.frames_in_words(self) -> Text {
  noun = if @frames.size == 1 { "frame" } else { "frames" }
  "{noun} {@frames.map(number => "{number}").join(", ")}"
}

// The list as plain text, for a message to whoever does the fetching.
pub fn as_text(sequence: Sequence, shot: Shot) -> Text {
  ids = sequence.ids
  [first, .., last] = ids else return ""
  lines = boxes_to_fetch(ids).map(box => {
    slots = box.picks.map(pick => "slot {pick.slot} ({pick.frames_in_words()})")
    "Box {box.number}, shelf {box.shelf}: {slots.join("; ")}"
  })

  mark = if off_course_mark(sequence, shot) is some(warning) { "\n{warning}" } else { "" }
  "Wren, {name_of(first)} to {name_of(last)}, {ids.size} frames{mark}\n{lines.join("\n")}"
}
