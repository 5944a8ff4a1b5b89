import test_tabs { css, open_tab, role }
import ./outline
import ./reading { pins, strip_codes, strip_faces }
import ./working { from_pin_menu, pick_key_face, pin_key_face }

with test_tabs

test "each frame draws the face whose code is under it" {
  tab = open_tab("/")
  for frame, face in strip_faces(tab) {
    cell = ".strip li:nth-child({frame + 1}) .cell"
    expect tab.attribute(css("{cell} .mouth"), "d") == outline.mouth(face.pose)
    expect tab.attribute(css("{cell} .skin"), "fill") == "{face.batch.skin}"
  }
}

test "a bar's height is its share of the limit, and it's divided among jaw, lips and brows" {
  tab = open_tab("/")
  (from, to) = (strip_faces(tab)[0].pose, strip_faces(tab)[1].pose)
  jaw = (from.jaw - to.jaw).abs()
  brows = (from.brow_lift - to.brow_lift).abs() + (from.brow_tilt - to.brow_tilt).abs()

  // The first step is 3.5 mm, and the limit is 4.0.
  bar = ".strip li:nth-child(2) .bar"
  expect tab.attribute(css(bar), "style") == "height: 87%;"
  for (part, length) in [("jaw", jaw), ("lips", 35 - jaw - brows), ("brows", brows)] {
    expect tab.attribute(css("{bar} .{part}"), "style") == "flex-grow: {length};"
  }
}

test "what a hold is can be found out without a mouse" {
  tab = open_tab("/")
  tab.type("Frames", "16")
  expect tab.count(css(".strip .size", text: "hold")) > 0
  expect tab.has_text(css("main"), "same face stays on for another frame")
}

test "a face can be picked for a pin, swapped for another and unpinned" {
  tab = open_tab("/")
  tab.type("Frames", "20")
  free = strip_codes(tab)
  pin_key_face(tab, 12, "Astonished")
  expect pins(tab) == ["12: Astonished"] and strip_codes(tab)[11] == "05-21"
  from_pin_menu(tab, 12, "Pick another face…")
  pick_key_face(tab, "Calm")
  expect pins(tab) == ["12: Calm"] and strip_codes(tab)[11] == "30-02"
  from_pin_menu(tab, 12, "Unpin")
  expect pins(tab).is_empty() and strip_codes(tab) == free and not tab.is_visible("Unpin all")
}

test "the faces that are pinned as shown are those of the chosen sequence" {
  tab = open_tab("/")
  tab.click(css(".choice:nth-of-type({each(1, 3)})"))
  shown = strip_codes(tab)
  from_pin_menu(tab, 8, "Pin the face that's shown")
  expect pins(tab) == ["8: {shown[7]}"]
  again = strip_codes(tab)
  from_pin_menu(tab, 3, "Pin all that are shown up to here")
  expect pins(tab) == ["2: {again[1]}", "3: {again[2]}", "8: {shown[7]}"]
}

test "only the in-between frames can be pinned, and a blocked shot's blanks stay free" {
  tab = open_tab("/")
  expect tab.count(css(".pin-choice")) == 8
  pin_key_face(tab, 3, "Astonished")
  shown = strip_codes(tab)
  expect shown.size == 4
  from_pin_menu(tab, 9, "Pin all that are shown up to here")
  expect pins(tab) == ["2: {shown[1]}", "3: Astonished"]
}

test "a pin that's left on an end or past it stays in the strip, and can be unpinned there" {
  tab = open_tab("/")
  pin_key_face(tab, 9, "Calm")
  (frames, is_reversed, frame) = each((6, false, 9), (6, true, 9), (9, false, 9), (9, true, 1))
  tab.type("Frames", "{frames}")
  if is_reversed { tab.click("Reverse the shot") }
  expect pins(tab) == ["{frame}: Calm"]
  tab.click("Pin on frame {frame}")
  expect tab.texts(role(:menuitem)) == ["Unpin"]
  tab.click(role(:menuitem, "Unpin"))
  expect pins(tab).is_empty() and tab.count(css(".strip li")) == frames
}
