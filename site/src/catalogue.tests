import random
import test_tabs { BrowserTab, css, open_tab, role }
import ./reading { ends, pins, strip_codes }

with test_tabs

fn open_library() -> BrowserTab {
  tab = open_tab("/")
  tab.click(role(:tab, "Library"))
  tab
}

fn look_up(tab: BrowserTab, words: Str) {
  tab.type("Search", words)
  test_tabs.wait(1s)
}

fn says_out(tab: BrowserTab, count: Int) -> Bool {
  tab.has_text(css(".panel > header"), "with {count} out on sets")
}

test "a row gives a face's measurements, its paint and where it is" {
  tab = open_library()
  expect tab.texts(css("tbody tr:has([aria-label='Use 01-12']) td"))[1..11]
    == ["01-12", "Box 1", "EE", "2.7", "21.3", "-2.9", "3.3", "2.5", "Peach", "Lighthouse set"]
  expect tab.is_disabled("Use 01-12") and not tab.is_disabled("Use 01-11")

  // That's three boxes of 24, and 30 single faces, of which one is from those boxes.
  expect says_out(tab, 101)
}

test "faces that are sent to a set leave the sequence, and return when they're put back" {
  tab = open_tab("/")
  before = strip_codes(tab)
  for (destination, out) in [("The Harbour set", 103), ("Their boxes", 101)] {
    tab.click(role(:tab, "Library"))
    expect tab.is_disabled("Move to")
    look_up(tab, "12-1")
    tab.click("Select 12-11")
    tab.click("Select 12-15")
    tab.click("Move to")
    tab.click(destination)
    expect says_out(tab, out) and tab.is_disabled("Move to")
    tab.click(role(:tab, "Finder"))
    expect strip_codes(tab).count(code => code == "12-11" or code == "12-15") == 103 - out
  }

  expect strip_codes(tab) == before
}

test "a face that's found by its name can end the shot" {
  tab = open_library()
  look_up(tab, "grinning")
  tab.click("Use 32-12")
  tab.click("As the ending face")
  expect ends(tab) == ["Glum", "Grinning"]
}

test "a search that finds nothing says so" {
  tab = open_library()
  look_up(tab, "zebra")
  expect tab.count(css("tbody .code")) == 0 and tab.is_visible("Try other words, or fewer filters.")
}

fn move_face(tab: BrowserTab, code: Str, destination: Str) {
  tab.click("Select {code}")
  tab.click("Move to")
  tab.click(destination)
}

fn place_of(tab: BrowserTab, code: Str) -> Text {
  tab.texts(css("tbody tr:has([aria-label='Use {code}']) .badge")).join("")
}

fn undo_count(tab: BrowserTab) -> Int { tab.count(css("button", text: "Undo")) }

// The newest toast is the first.
fn undo(tab: BrowserTab, age: Int) {
  tab.click(css("[data-kind]:nth-child({age + 1}) button", text: "Undo"))
}

test "undoing the older of two moves first doesn't free a face that was out" {
  tab = open_library()
  move_face(tab, "01-12", "Their boxes")
  move_face(tab, "01-12", "The Kitchen set")
  offered = undo_count(tab)
  for age in reverse 0..offered { undo(tab, age) }
  expect offered > 0
  expect place_of(tab, "01-12") == if offered == 2 { "Lighthouse set" } else { "In its box" }
}

table Place  | choice: Str          | label: Str {
  box        | "Their boxes"        | "In its box"
  kitchen    | "The Kitchen set"    | "Kitchen set"
  lighthouse | "The Lighthouse set" | "Lighthouse set"
}

test "whichever Undo is pressed, the marks are as if that move had never been made" {
  set_time_limit(120s)
  var rng = random.new(each(0..6)), standing = List<(Text, Place)>()
  tab = open_library()
  for _ in 0..8 {
    if undo_count(tab) > 0 and rng.chance(0.4) {
      age = rng.below(undo_count(tab))
      undo(tab, age)
      _ = standing.remove(standing.size - 1 - age)
    } else {
      (code, place) = (["01-11", "01-12"][rng.below(2)], Place.all[rng.below(3)])
      move_face(tab, code, place.choice)
      standing.push((code, place))
      expect undo_count(tab) > 0
    }

    for (code, opening) in [("01-11", Place.box), ("01-12", Place.lighthouse)] {
      place = standing.last_where(move => move.0 == code)?.1 else opening
      expect place_of(tab, code) == place.label
    }
  }
}

test "a face can be pinned from the library, which says whose place it would take" {
  tab = open_tab("/")
  for (code, item) in [("01-11", "On frame 9"), ("01-10", "On frame 9, in place of 01-11")] {
    tab.click(role(:tab, "Library"))
    tab.click("Use {code}")
    tab.click("As a pin")
    tab.click(item)
    expect pins(tab) == ["9: {code}"]
  }
}
