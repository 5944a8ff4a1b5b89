// The workshop's made-up library. Its boxes stand on a wall, where the lips go from a frown on the
// left to a smile on the right, and the brows rise from the bottom shelf to the top. Each box holds
// one mood, with the jaw opening down its rows and the lips widening along them.
import random { Rng }
import ./face { Batch, Face, Measure, Pose, step }

pub const shelf_count = 6
pub const boxes_per_shelf = 8
pub const box_count = shelf_count * boxes_per_shelf
pub const slots_per_row = 4
pub const slots_per_box = 24
pub const face_count = box_count * slots_per_box

pub type FaceId = Int where 0 <= it < face_count

// People's saved shots and stock name faces by id, so this must keep giving the same faces.
pub const faces: List<Face> = print_faces()

// Boxes and slots are numbered from 1, as on their labels.
pub fn box_of(id: Int) -> Int { id / slots_per_box + 1 }
pub fn slot_of(id: Int) -> Int { id % slots_per_box + 1 }
pub fn id_at(box: Int, slot: Int) -> Int { (box - 1) * slots_per_box + slot - 1 }

// Shelves are numbered from the top.
pub fn shelf_of(box: Int) -> Int { (box - 1) / boxes_per_shelf + 1 }

// What's written on the back of a face: its box and its slot, as in "07-12".
pub fn code(id: Int) -> Text { "{box_of(id).zero_pad(2)}-{slot_of(id).zero_pad(2)}" }

// The faces that look most like a pose, with the closest first.
pub fn nearest(pose: Pose, count: Size) -> List<Face> {
  var ranked = faces.sorted_by(face => step(face.pose, pose))
  ranked.truncate(count)
  ranked
}

fn print_faces() -> List<Face> {
  var rng = random.new(1933), printed = List<Face>()
  for box in 0..box_count {
    usual_batch = draw_batch(edit rng)
    for slot in 0..slots_per_box {
      // A face that breaks is printed again, and gets whichever paint is open that week.
      batch = if rng.chance(0.3) { draw_batch(edit rng) } else { usual_batch }
      printed.push(Face { id: printed.size, pose: sculpt(box, slot, edit rng), batch })
    }
  }

  printed
}

fn draw_batch(edit rng: Rng) -> Batch {
  match rng.below(100) {
    0..34 => :peach
    34..58 => :apricot
    58..72 => :rose
    72..84 => :honey
    else => :ivory
  }
}

fn sculpt(box: Int, slot: Int, edit rng: Rng) -> Pose {
  (shelf, place) = (box / boxes_per_shelf, box % boxes_per_shelf)
  (row, column) = (slot / slots_per_row, slot % slots_per_row)
  lip_curl = -36 + place * 9 + rng.below(9)
  brow_lift = 27 - shelf * 10 + rng.below(7)
  Pose {
    jaw: if row == 0 { 0 } else { 8 + (row - 1) * 17 + rng.below(17) },
    lip_width: 140 + column * 22 + rng.below(22),
    lip_curl,
    brow_lift,
    brow_tilt: natural_tilt(lip_curl, brow_lift),
  }
}

// Lowered brows scowl. Raised ones plead over a frown, but stay level over a smile.
pub fn natural_tilt(lip_curl: Measure, brow_lift: Measure) -> Int {
  if brow_lift < 0 { return brow_lift }
  brow_lift * max(0, 18 - lip_curl) / 60
}
