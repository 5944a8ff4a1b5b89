import test_tabs { css, open_tab }
import ./outline
import ./reading { strip_faces }

with test_tabs

test "each frame draws the face whose code is under it" {
  tab = open_tab("/")
  for frame, face in strip_faces(tab) {
    cell = ".strip li:nth-child({frame + 1}) .cell"
    expect tab.attribute(css("{cell} .mouth"), "d") == outline.mouth(face.pose)
    expect tab.attribute(css("{cell} .skin"), "fill") == "{face.batch.skin}"
  }
}

test "a bar's height is its share of the limit, and it's divided among jaw, lips and brows" {
  tab = open_tab("/")
  (from, to) = (strip_faces(tab)[0].pose, strip_faces(tab)[1].pose)
  jaw = (from.jaw - to.jaw).abs()
  brows = (from.brow_lift - to.brow_lift).abs() + (from.brow_tilt - to.brow_tilt).abs()

  // The first step is 3.5 mm, and the limit is 4.0.
  bar = ".strip li:nth-child(2) .bar"
  expect tab.attribute(css(bar), "style") == "height: 87%;"
  for (part, length) in [("jaw", jaw), ("lips", 35 - jaw - brows), ("brows", brows)] {
    expect tab.attribute(css("{bar} .{part}"), "style") == "flex-grow: {length};"
  }
}

test "what a hold is can be found out without a mouse" {
  tab = open_tab("/")
  tab.type("Frames", "16")
  expect tab.count(css(".strip .size", text: "hold")) > 0
  expect tab.has_text(css("main"), "same face stays on for another frame")
}
