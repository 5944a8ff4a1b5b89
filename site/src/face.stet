// A replacement face: its measurements, its mouth shape and its paint.
import json { Json }

// Every length is in tenths of a millimetre, which is as fine as the workshop's calipers read.
pub type Measure = Int where -500 <= it <= 500

pub data Pose {
  // How far the jaw has dropped.
  jaw: Measure,
  // From one corner of the lips to the other.
  lip_width: Measure,
  // How far those corners are raised. It's negative for a frown.
  lip_curl: Measure,
  brow_lift: Measure,
  // How far the brows' inner ends are raised. It's negative for a scowl.
  brow_tilt: Measure,
}

pub table Mouth | label: Str | as_in: Str {
  mm            | "MM"       | "mum"
  ff            | "FF"       | "five"
  ee            | "EE"       | "cheese"
  eh            | "EH"       | "get"
  ah            | "AH"       | "father"
  oh            | "OH"       | "go"
  oo            | "OO"       | "moon"
}

Mouth is Json

pub table Batch | label: Str | skin: Literal {
  peach         | "Peach"    | "#f2bf9b"
  apricot       | "Apricot"  | "#f1bd97"
  rose          | "Rose"     | "#f4bca2"
  honey         | "Honey"    | "#efbf94"
  ivory         | "Ivory"    | "#f3c4a1"
}

Batch is Json

// A face's id is its position in the library.
pub data Face { key id: Int, pose: Pose, batch: Batch }

pub fn Pose.mouth(self) -> Mouth { mouth_shape(@jaw, @lip_width) }

table mouth_shape(jaw: Int, lip_width: Int) -> Mouth {
  ..8  | _     => :mm
  ..45 | ..165 => :oo
  45.. | ..175 => :oh
  ..45 | 205.. => :ee
  ..22 | _     => :ff
  ..60 | _     => :eh
  _    | _     => :ah
}

// The jaw and the width of the lips at which each mouth shape reads best. A required mouth
// stays on course as far as these.
pub table clearest(mouth: Mouth) -> (Int, Int) {
  :mm => (0, 185)
  :ff => (14, 185)
  :ee => (26, 215)
  :eh => (40, 190)
  :ah => (72, 195)
  :oh => (60, 155)
  :oo => (26, 152)
}

// How far each part of the face travels in a step from one face to the next.
pub data Travel { jaw: Int, lips: Int, brows: Int }

pub fn travel(from: Pose, to: Pose) -> Travel {
  Travel {
    jaw: (from.jaw - to.jaw).abs(),
    lips: (from.lip_width - to.lip_width).abs() + (from.lip_curl - to.lip_curl).abs(),
    brows: (from.brow_lift - to.brow_lift).abs() + (from.brow_tilt - to.brow_tilt).abs(),
  }
}

// The size of a step, which is the travel of the jaw, the lips and the brows added up.
pub fn step(from: Pose, to: Pose) -> Int {
  claim result
    == (from.jaw - to.jaw).abs()
      + (from.lip_width - to.lip_width).abs()
      + (from.lip_curl - to.lip_curl).abs()
      + (from.brow_lift - to.brow_lift).abs()
      + (from.brow_tilt - to.brow_tilt).abs()
  claim result >= 0
  claim (result == 0) == (from == to)

  parts = travel(from, to)
  parts.jaw + parts.lips + parts.brows
}

pub fn millimetres(tenths: Int) -> Text { (F64(tenths) / 10.0).to_fixed(1) }
