// Frames count from 1 in what's read from the page, and from 0 in a Shot.
import test_tabs { BrowserTab, css, open_tab, role }
import ./face { Mouth }
import ./library
import ./measuring { largest_step }
import ./reading { ends, marks, mouths, offered, pins, reason, saved_work, strip_codes }
import ./samples { between, face_coded }
import ./shot { Shot }
import ./working {
  from_pin_menu, open_astonishing_news, open_example, open_shot, require_mouth, retime, sequences,
}

with test_tabs

const length_field = "New length, in frames"

fn status(tab: BrowserTab) -> Text { tab.texts(css("#retime-status")).join("") }

test "a slower shot keeps its pin's place, its ends, its limit and its ticks, and is saved" {
  set_time_limit(120s)
  tab = open_astonishing_news()
  tab.click("Box 8 fetched")
  ticks = tab.stored(:unsent, "errand")
  retime(tab, 30)
  expect not tab.is_visible(role(:dialog)) and tab.stored(:unsent, "errand") == ticks
  if each(false, true) { tab.reload() }
  expect pins(tab) == ["16: Astonished"] and tab.is_checked("Box 8 fetched")
  expect ends(tab) == ["Glum", "Overjoyed"] and tab.value("Largest step") == "40"
  expect tab.value("Frames") == "30"
  expect sequences(tab).all(faces => faces.size == 30 and library.code(faces[15].id) == "05-21")
}

test "the slider still leaves a pin on its frame" {
  tab = open_astonishing_news()
  tab.type("Frames", "30")
  expect pins(tab) == ["11: Astonished"] and strip_codes(tab).size == 30
}

test "a quicker shot keeps within the limit" {
  tab = open_astonishing_news()
  retime(tab, 12)
  expect pins(tab) == ["7: Astonished"] and largest_step(sequences(tab)[0], 1, 12) <= 40
}

test "a shot that's made too quick is blocked, with the usual offers" {
  tab = open_astonishing_news()
  retime(tab, 11)
  expect pins(tab) == ["6: Astonished"]
  expect reason(tab) == [
    "Blocked between frames 5 and 6",
    "By frame 5, the closest that Wren can get is still 6.7 mm from the pinned face, Astonished. Your largest step is 4.0 mm.",
  ]
  expect offered(tab) == ["Allow steps of 5.0 mm", "Move the pin to frame 7", "Unpin frame 6"]
}

test "a blocked shot can be slowed until it works" {
  set_time_limit(120s)
  tab = open_shot(between(:calm, :worried, 20, 40), [(4, :astonished)])
  expect reason(tab)[0] == "Blocked between frames 3 and 4"
  retime(tab, 30)
  expect pins(tab) == ["6: Astonished"] and tab.count(css(".choice")) > 0 and marks(tab).is_empty()
}

test "four pins and a mouth keep their places, and a hold is still held" {
  set_time_limit(120s)
  tab = open_shot(between(:calm, :pleased, 36, 40), [
    (9, :astonished), (13, :astonished), (22, :worried), (28, :calm),
  ])
  require_mouth(tab, 32, "EE")
  retime(tab, 29)
  expect pins(tab) == ["7: Astonished", "11: Astonished", "18: Worried", "23: Calm"]
  expect mouths(tab) == ["26: EE"]
  expect sequences(tab).all(faces => faces[6..11].all(face => library.code(face.id) == "05-21"))
}

test "“Mum!” can be said more slowly" {
  tab = open_tab("/")
  open_example(tab, "“Mum!”")
  expect mouths(tab) == ["2: MM", "6: AH", "10: MM"]
  retime(tab, 23)
  expect mouths(tab) == ["3: MM", "11: AH", "19: MM"]
}

test "a place that's halfway between two frames goes to the later" {
  tab = open_shot(between(:calm, :pleased, 9, 40))
  require_mouth(tab, 4, "EE")
  retime(tab, 13)
  expect mouths(tab) == ["6: EE"]
}

test "with no pins or mouths, retiming gives what the slider does" {
  tab = open_shot(between(:calm, :pleased, 8, 40))
  retime(tab, 14)
  retimed = sequences(tab)
  for frames in ["8", "14"] { tab.type("Frames", frames) }
  expect retimed[0].size == 14 and sequences(tab) == retimed
}

test "cancelling changes nothing, whatever she has entered" {
  tab = open_shot(between(:calm, :pleased, 8, 40))
  before = saved_work(tab)
  tab.click("Retime…")
  tab.type(length_field, each("14", "37"))
  if each(false, true) { tab.click("Cancel") } else { tab.press("escape") }
  expect not tab.is_visible(role(:dialog))
    and saved_work(tab) == before
    and strip_codes(tab).size == 8
  tab.click("Retime…")
  expect tab.value(length_field) == ""
}

test "only a whole number from 3 to 36 can be applied" {
  tab = open_shot(between(:calm, :pleased, 8, 40))
  before = saved_work(tab)
  tab.click("Retime…")
  for wrong in ["2", "37", "", "12.5", "-4"] {
    tab.type(length_field, "14")
    tab.type(length_field, wrong)
    tab.press("enter")
    expect tab.is_disabled("Retime") and status(tab) == "Enter a whole number from 3 to 36."
    expect saved_work(tab) == before
  }

  frames = each(3, 36)
  tab.type(length_field, "{frames}")
  tab.click("Retime")
  expect strip_codes(tab).size == frames
}

test "a length that would lose a pin or a mouth can't be applied, and the dialog says why" {
  tab = open_tab("/")
  noun = each("pin", "mouth")
  if noun == "pin" {
    for frame in [5, 6] { from_pin_menu(tab, frame, "Pin the face that's shown") }
  } else {
    require_mouth(tab, 6, "OH")
  }

  before = saved_work(tab)
  tab.click("Retime…")
  tab.type(length_field, "7")
  tab.press("enter")
  expect status(tab)
    == "The {noun}s on frames 5 and 6 would both land on frame 4, and one would be lost. Try more frames, or remove one of them first."
  expect tab.is_disabled("Retime") and saved_work(tab) == before
  tab.type(length_field, "8")
  expect status(tab) == "" and not tab.is_disabled("Retime")
}

test "when pins and mouths are both crowded, the dialog names the pins" {
  tab = open_shot(Shot {
    ..between(:glum, :overjoyed, 10, 40),
    mouths: Map.of_pairs([(1, Mouth.ff), (2, Mouth.eh)]),
    pins: Map.of_pairs([(4, face_coded("12-11").id), (5, face_coded("12-15").id)]),
  })

  tab.click("Retime…")
  tab.type(length_field, "7")
  expect status(tab).starts_with("The pins on frames 5 and 6 would both land on frame 4,")
  tab.type(length_field, "6")
  expect status(tab).starts_with("The mouths on frames 2 and 3 would both land on frame 2,")
  tab.type(length_field, "4")
  tab.click("Retime")
  expect tab.value("Frames") == "4"
}

test "a pin that's past the end stays past it, and can't be carried beyond frame 36" {
  tab = open_astonishing_news()
  tab.type("Frames", "6")
  tab.click("Retime…")
  tab.type(length_field, "19")
  expect tab.is_disabled("Retime")
    and status(tab)
      == "The pin on frame 11 is past the end of the shot, and would land beyond frame 36. Try fewer frames, or remove it first."
  tab.type(length_field, "18")
  tab.click("Retime")
  expect reason(tab)
    == ["Blocked at frame 35", "Astonished is pinned on frame 35, but the shot ends on frame 18."]
}

test "a pin that lands on an end is kept, and can be moved off it" {
  tab = open_shot(between(:calm, :pleased, 20, 80), [(2, :worried)])
  retime(tab, 9)
  expect reason(tab) == [
    "Blocked at frame 1",
    "Worried is pinned on frame 1, but that's the frame of the starting face, Calm.",
  ]
  expect offered(tab) == ["Move the pin to frame 2", "Unpin frame 1"]
}

test "what another tab changes while the dialog is open is retimed too" {
  (tab, other) = (open_tab("/"), open_tab("/"))
  tab.click("Retime…")
  tab.type(length_field, "23")
  other.type("Frames", "12")
  from_pin_menu(other, 2, "Pin the face that's shown")
  tab.click("Retime")
  expect mouths(other) == ["9: EH"] and other.texts(css(".is-pinned .frame-number")) == ["3"]
}

test "a shot can be retimed by keyboard alone" {
  tab = open_tab("/")
  tab.focus("Frames")
  for key in ["tab", "enter", "1", "9", "enter"] { tab.press(key) }
  expect strip_codes(tab).size == 19 and mouths(tab) == ["9: EH"] and tab.is_focused("Retime…")
}

test "a shot can be retimed on a phone" {
  tab = test_tabs.open_blank_tab()
  tab.add_touch_screen()
  tab.resize(320, 600)
  tab.visit("/")
  tab.tap("Retime…")
  tab.type(length_field, "19")
  box = tab.bounding_box(role(:dialog))
  expect box.x >= 0 and box.x + box.width <= 320
  expect not tab.overflows_horizontally(role(:dialog))
  tab.tap("Retime")
  expect mouths(tab) == ["9: EH"] and not tab.overflows_horizontally(css("html"))
}
