import test_tabs { css, open_tab }
import ./reading {
  ends, in_mm, open_example, require_mouth, sizes_between, strip_codes, strip_faces,
}

with test_tabs

test "the page opens on a finished sequence, with each step's size" {
  tab = open_tab("/")
  codes = strip_codes(tab)
  expect ends(tab) == ["Glum", "Overjoyed"]
  expect codes.size == 10 and codes[0] == "09-03" and codes[9] == "08-24"
  expect tab.texts(css(".strip .shape"))
    == strip_faces(tab).map(face => "{face.pose.mouth().label}")
  expect tab.texts(css(".strip .size")) == sizes_between(strip_faces(tab)).map(size => in_mm(size))
}

test "the sequence has just the frames that are asked for" {
  tab = open_tab("/")
  for frames in [8, 13, 16] {
    tab.type("Frames", "{frames}")
    expect strip_codes(tab).size == frames and strip_codes(tab).last() == "08-24"
  }
}

test "no step is larger than the limit" {
  tab = open_tab("/")
  tab.type("Frames", "14")
  expect sizes_between(strip_faces(tab)).any(size => size > 30)
  tab.type("Largest step", "30")
  expect strip_codes(tab).size == 14 and sizes_between(strip_faces(tab)).all(size => size <= 30)
}

test "a required mouth goes on its frame, until the frame is freed" {
  tab = open_tab("/")
  open_example(tab, "Hatching a plan")
  free = strip_codes(tab)
  expect strip_faces(tab)[3].pose.mouth() != :oo
  require_mouth(tab, 4, "OO")
  expect strip_faces(tab)[3].pose.mouth() == :oo
  expect tab.texts(css(".is-required")) == ["OO"]
  require_mouth(tab, 4, "Any mouth")
  expect strip_codes(tab) == free and tab.count(css(".is-required")) == 0
}

test "reversing the shot takes its mouth along" {
  tab = open_tab("/")
  tab.click("Reverse the shot")
  expect ends(tab) == ["Overjoyed", "Glum"]
  expect tab.has_text("Mouth on frame 6", "EH") and strip_faces(tab)[5].pose.mouth() == :eh
}

test "the shot is still there after a reload, and a damaged one gives way to the first example" {
  tab = open_tab("/")
  open_example(tab, "“Wow!”")
  before = strip_codes(tab)
  tab.reload()
  expect strip_codes(tab) == before and before.size == 11
  tab.store(:local, "shot", `{"start":5000,"end":1,"frames":5,"step_limit":40}`)
  tab.reload()
  expect ends(tab) == ["Glum", "Overjoyed"]
}
