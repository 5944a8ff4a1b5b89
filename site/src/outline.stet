// Turns a pose into the outlines that draw it. The head is centred on x = 0 in a drawing 200 units
// wide, and y grows downward.
import math
import ./face { Pose }

const samples = 16

// Units of the drawing for each tenth of a millimetre.
const scale = 0.34

pub const eye_x = 28.0
pub const eye_y = 92.0
pub const eye_radius = 18.0

// The face plate, whose chin drops with the jaw.
pub fn plate(pose: Pose) -> Text {
  chin = 178.0 + F64(pose.jaw) * scale * 0.62
  cheek = 70.0 + F64(pose.lip_curl) * 0.05 + F64(pose.lip_width - 185) * 0.03 - F64(pose.jaw) * 0.03
  right = "C46 30 66 56 66 92C67 102 {at(cheek, 112.0)} {at(cheek, 126.0)}"
  jaw = "C{at(cheek, 160.0)} {at(36.0, chin)} {at(0.0, chin)}C{at(-36.0, chin)} {at(-cheek, 160.0)} {at(-cheek, 126.0)}"
  "M0 30{right}{jaw}C{at(-cheek, 112.0)} -67 102 -66 92C-66 56 -46 30 0 30Z"
}

// The curves below go from t = -1 at the left corner of the mouth to t = 1 at the right.
fn across_mouth(pose: Pose, t: F64) -> F64 { t * (F64(pose.lip_width) - 95.0) * 0.27 }

// Narrow lips open into a ring, and wide ones into a shape with corners.
fn fullness(pose: Pose, t: F64) -> F64 {
  (1.0 - t * t).pow(0.5 + F64(pose.lip_width - 140).clamp(0.0, 90.0) / 400.0)
}

fn lip_line(pose: Pose, t: F64) -> F64 {
  // Lips that are pushed forward can't curl as far.
  reach = F64(pose.lip_width - 110) / 100.0
  146.0 + F64(pose.lip_curl) * scale * reach * (0.3 - t * t)
}

fn opening(pose: Pose, t: F64) -> F64 { F64(pose.jaw) * scale * 1.15 * fullness(pose, t) }

fn upper_lip(pose: Pose, t: F64) -> F64 { lip_line(pose, t) - opening(pose, t) * lift(pose) }
fn lower_lip(pose: Pose, t: F64) -> F64 { upper_lip(pose, t) + opening(pose, t) }

// How much of the opening is made by the upper lip, which rises most for a frown or a round mouth.
fn lift(pose: Pose) -> F64 {
  0.2 - F64(pose.lip_curl) * 0.002 + F64(max(0, 185 - pose.lip_width)) * 0.005
}

pub fn mouth(pose: Pose) -> Text {
  band(t => across_mouth(pose, t), t => upper_lip(pose, t), t => lower_lip(pose, t))
}

pub fn teeth(pose: Pose) -> Text {
  // Rounded lips cover the teeth.
  height = (F64(pose.lip_width - 152) * 0.3).clamp(0.0, 6.5)
  band(
    t => across_mouth(pose, t),
    t => upper_lip(pose, t),
    t => {
      (upper_lip(pose, t) + height * (1.0 - t.pow(4.0))).clamp(
        upper_lip(pose, t),
        lower_lip(pose, t),
      )
    },
  )
}

pub fn tongue(pose: Pose) -> Text {
  height = max(0.0, opening(pose, 0.0) - 8.0) * 0.42
  band(
    t => across_mouth(pose, t * 0.75),
    t => lower_lip(pose, t * 0.75) - height * (1.0 - t * t),
    t => lower_lip(pose, t * 0.75),
  )
}

// The outlines below are for the eye on the right of the drawing, and are mirrored for the other.
pub fn brow(pose: Pose) -> Text {
  height = 65.0 - F64(pose.brow_lift) * scale
  tilt = F64(pose.brow_tilt) * scale
  arch = 4.5 + F64(pose.brow_lift - pose.brow_tilt) * 0.17 - F64(pose.brow_tilt.abs()) * 0.16
  "M{at(12.0, height - tilt)}Q{at(28.0, height - arch - tilt * 0.2)} {at(44.0, height + 2.0 + tilt * 0.4)}"
}

// The upper lid follows the brow down.
pub fn upper_lid(pose: Pose) -> Text {
  edge = -13.0 - F64(pose.brow_lift) * 0.26
  slant = F64(pose.brow_tilt) * 0.2
  band(
    across_eye,
    t => eye_y - rim(t),
    t => eye_y + (edge + slant * t + 2.0 * t * t).clamp(-rim(t), rim(t)),
  )
}

// The lower lid is pushed up by a smile.
pub fn lower_lid(pose: Pose) -> Text {
  edge = 16.5 - F64(max(0, pose.lip_curl)) * 0.17
  band(across_eye, t => eye_y + (edge + 3.0 * t * t).clamp(-rim(t), rim(t)), t => eye_y + rim(t))
}

fn across_eye(t: F64) -> F64 { eye_x + t * (eye_radius + 0.5) }
fn rim(t: F64) -> F64 { (eye_radius + 0.5) * (1.0 - t * t).sqrt() }

// The shape between two curves. Its points crowd toward the ends, where the curves turn sharply.
fn band(x: fn(F64) -> F64, top: fn(F64) -> F64, bottom: fn(F64) -> F64) -> Text {
  places = List.filled_by(samples + 1, n => -(F64(n) * math.pi / F64(samples)).cos())
  there = places.map(t => at(x(t), top(t)))
  back = places.reversed().map(t => at(x(t), bottom(t)))
  "M{(there + back).join("L")}Z"
}

fn at(x: F64, y: F64) -> Text { "{x.to_fixed(1)} {y.to_fixed(1)}" }
