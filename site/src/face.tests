fn mouth_at(jaw: Measure, lip_width: Measure) -> Mouth {
  Pose { jaw, lip_width, lip_curl: 0, brow_lift: 0, brow_tilt: 0 }.mouth()
}

test "the jaw and the width of the lips decide the mouth shape" {
  expect mouth_at(0, 150) == :mm and mouth_at(7, 220) == :mm
  expect mouth_at(8, 170) == :ff and mouth_at(21, 204) == :ff
  expect mouth_at(8, 205) == :ee and mouth_at(44, 220) == :ee
  expect mouth_at(22, 165) == :eh and mouth_at(59, 220) == :eh
  expect mouth_at(60, 175) == :ah
  expect mouth_at(45, 174) == :oh and mouth_at(90, 140) == :oh
  expect mouth_at(8, 164) == :oo and mouth_at(44, 140) == :oo
}

test "a step adds up all five measurements, whichever way they move" {
  from = Pose { jaw: 10, lip_width: 200, lip_curl: -5, brow_lift: 0, brow_tilt: 4 }
  to = Pose { jaw: 11, lip_width: 198, lip_curl: -1, brow_lift: -8, brow_tilt: 20 }
  expect travel(from, to) == Travel { jaw: 1, lips: 6, brows: 24 }
  expect step(from, to) == 31 and step(to, from) == 31
}

expect millimetres(35) == "3.5" and millimetres(-4) == "-0.4" and millimetres(120) == "12.0"

test "each shape's clearest mouth has that shape" (mouth: Mouth) {
  (jaw, lip_width) = clearest(mouth)
  expect mouth_at(jaw, lip_width) == mouth
}
