import test_tabs { BrowserTab, css, open_tab, wait }
import ./expressions { Expression }
import ./face { Mouth }
import ./measuring { in_mm, sizes_between }
import ./outline
import ./reading { ends, offered, pins, reason, strip_codes, strip_faces }
import ./samples { between }
import ./shot { Frame, Shot }
import ./stock { opening_stock }
import ./working { from_pin_menu, open_example, pick_key_face, require_mouth, set_shot, set_stock }

with test_tabs

fn marked_frames(tab: BrowserTab) -> List<Text> { tab.texts(css(".is-blocking .frame-number")) }
fn is_solved(tab: BrowserTab) -> Bool { tab.count(css(".choice")) > 0 and reason(tab).is_empty() }

test "a rushed shot shows the step that's too large, and offers no sequence" {
  tab = open_tab("/")
  open_example(tab, "Too quick to work")
  sizes = sizes_between(strip_faces(tab))
  expect sizes[..3].all(size => size <= 40) and sizes[3] == 79
  expect reason(tab) == [
    "Blocked between frames 4 and 5",
    "By frame 4, the closest that Wren can get is still 7.9 mm from the ending face. Your largest step is 4.0 mm.",
  ]
  expect tab.texts(css(".too-large .size")) == ["7.9"] and marked_frames(tab) == ["5"]
  expect tab.count(css(".choice")) == 0 and tab.is_visible("Blocked: not for shooting")
}

test "each change that's offered works, and one notch less doesn't" {
  tab = open_tab("/")
  open_example(tab, "Too quick to work")
  expect offered(tab) == ["Use 7 frames", "Allow steps of 5.5 mm"]
  tab.click("Use 7 frames")
  expect is_solved(tab) and strip_codes(tab).size == 7
  tab.type("Frames", "6")
  expect not is_solved(tab)
  open_example(tab, "Too quick to work")
  tab.click("Allow steps of 5.5 mm")
  expect is_solved(tab) and strip_codes(tab).size == 5
  tab.type("Largest step", "50")
  expect not is_solved(tab)
}

test "the offers go to 16 frames and beyond, the loosest limit and a move of three frames back" {
  late_ah = Map<Frame, Mouth>.of_pairs([(10, Mouth.ah)])
  (shot, offers) = each(
    (between(:overjoyed, :worried, 12, 25), "Use 16 frames; Allow steps of 3.0 mm"),
    (between(:astonished, :glum, 16, 25), "Use 21 frames; Allow steps of 3.0 mm"),
    (between(:wailing, :calm, 4, 40), "Use 8 frames; Allow steps of 8.0 mm"),
    (
      Shot { ..between(:wailing, :sulky, 12, 40), mouths: late_ah },
      "Use 15 frames; Move AH to frame 8; Drop AH from frame 11",
    ),
  )
  tab = open_tab("/")
  set_shot(tab, shot)
  expect not is_solved(tab) and offered(tab).join("; ") == offers
}

test "a mouth that comes too soon is blamed, and can be moved" {
  tab = open_tab("/")
  require_mouth(tab, 2, "AH")
  size = in_mm(sizes_between(strip_faces(tab))[0])
  expect reason(tab)[0] == "Blocked between frames 1 and 2" and marked_frames(tab) == ["2"]
  expect reason(tab)[1].contains("still {size} mm from the nearest usable AH")
  tab.click("Move AH to frame 4")
  expect is_solved(tab) and strip_faces(tab)[3].pose.mouth() == :ah
}

test "shortening the shot never drops a required mouth unasked" {
  tab = open_tab("/")
  require_mouth(tab, 9, "AH")
  tab.type("Frames", "8")
  expect reason(tab)
    == ["Blocked at frame 9", "AH is required on frame 9, but the shot ends on frame 8."]
  expect marked_frames(tab) == ["9"]
  tab.type("Frames", "10")
  expect is_solved(tab) and tab.has_text("Mouth on frame 9", "AH")
  tab.type("Frames", "8")
  tab.click("Drop AH from frame 9")
  expect is_solved(tab) and tab.count(css(".strip li")) == 8
}

test "a mouth that lands on the ending face has to be that face's" {
  tab = open_tab("/")
  tab.type("Frames", "5")
  expect reason(tab)
    == ["Blocked at frame 5", "EH is required here, but the ending face's mouth is AH."]
  require_mouth(tab, 5, "Any mouth")
  expect reason(tab)[0] == "Blocked between frames 4 and 5"
}

test "when another tab sends the starting face out, the sequence goes at once" {
  tab = open_tab("/")
  var stock = opening_stock()
  stock.move([Expression.glum.face()], :kitchen)
  set_stock(tab, stock)
  expect reason(tab)
    == ["Blocked at frame 1", "The starting face, Glum, is out on the Kitchen set."]
  lookalike = offered(tab)[0]
  tab.click(lookalike)
  expect is_solved(tab) and lookalike == "Start on a lookalike, {ends(tab)[0]}"
}

test "a mouth whose faces are all out is named" {
  tab = open_tab("/")
  var stock = opening_stock()
  for face in library.faces {
    if face.pose.mouth() == :eh { stock.move([face.id], :harbour) }
  }

  set_stock(tab, stock)
  expect reason(tab)[0] == "Blocked at frame 5"
    and reason(tab)[1].starts_with("Every EH face is out")
}

test "the panel draws the two faces of the blocking step" {
  tab = open_tab("/")
  open_example(tab, "Too quick to work")
  faces = strip_faces(tab)
  expect tab.attribute(css(".jump > :first-child .mouth"), "d") == outline.mouth(faces[3].pose)
  expect tab.attribute(css(".jump > :last-child .mouth"), "d") == outline.mouth(faces[4].pose)
}

test "the panel only promises a sequence when one change is enough" {
  tab = open_tab("/")
  open_example(tab, "Too quick to work")
  expect tab.is_visible("Any one of these gives you a sequence:")
  var stock = opening_stock()
  stock.move([Expression.furious.face()], :kitchen)
  set_stock(tab, stock)
  expect tab.is_visible("This is a start, but the shot will still be blocked:")
  tab.click(offered(tab)[0])
  expect reason(tab)[0] == "Blocked between frames 4 and 5"
  stock.move(library.faces.map(face => face.id), :harbour)
  set_stock(tab, stock)
  expect offered(tab).is_empty() and tab.has_text(css(".changes"), "No small change would help.")
}

test "when the closest lookalike is out of reach, the next one that works is offered" {
  tab = open_tab("/")
  var stock = opening_stock()
  stock.move([Expression.sly.face()], :kitchen)
  set_stock(tab, stock)
  set_shot(tab, between(:calm, :sly, 8, 25))
  expect tab.texts(css(".changes small")) == ["This gives you a sequence:"]
  tab.click(offered(tab)[0])
  expect is_solved(tab) and strip_codes(tab).size == 8
  expect sizes_between([strip_faces(tab)[7], library.faces[Expression.sly.face()]]) == [18]
}

// Each offer here is to unpin one more frame.
fn open_mismatched_pins() -> BrowserTab {
  tab = open_tab("/")
  tab.click("Pause")
  from_pin_menu(tab, 9, "Pin all that are shown up to here")
  tab.click("Ending face: Overjoyed")
  pick_key_face(tab, "Pleased")
  expect offered(tab) == ["Unpin frame 3"]
  tab
}

test "a double click takes one offer, and a click a second later takes the next" {
  tab = open_mismatched_pins()
  before = pins(tab)
  tab.resize(1366, 768)
  tab.double_click("Unpin frame 3")
  expect pins(tab) == before.filter(pin => pin != "3: 10-07") and pins(tab).has("4: 11-11")
  wait(1s)
  tab.click("Unpin frame 4")
  expect pins(tab) == before.filter(pin => pin != "3: 10-07" and pin != "4: 11-11")
}

test "the keyboard stays on the offers, and a held Enter takes just one" {
  tab = open_mismatched_pins()
  tab.focus("Unpin frame 3")
  tab.key_down("enter")
  for _ in 0..3 { tab.key_repeat("enter") }
  tab.key_up("enter")
  expect tab.is_focused("Unpin frame 4")
  wait(1s)
  tab.press("enter")
  expect pins(tab).size == 6
}
