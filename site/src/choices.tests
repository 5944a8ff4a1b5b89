import json
import test_tabs { BrowserTab, css, open_tab }
import ./evenness { between }
import ./reading { require_mouth }
import ./shot { Shot }

with test_tabs

const marked = "Goes out of its way"

fn open_shot(shot: Shot) -> BrowserTab {
  tab = open_tab("/")
  tab.store(:unsent, "shot", json.encode(shot))
  tab.reload()
  tab
}

// How many sequences are shown, and how many of them are marked.
fn counts(tab: BrowserTab) -> (Int, Int) {
  (tab.count(css(".choice")), tab.count(css(".choice .badge", text: marked)))
}

test "Astonished to Curious goes out of its way at 2.5 mm, and is blocked below that" {
  tab = open_shot(between(:astonished, :curious, 16, 40))
  for (limit, expected) in [(80, (3, 0)), (40, (3, 0)), (30, (3, 0)), (25, (3, 3)), (20, (0, 0))] {
    tab.type("Largest step", "{limit}")
    expect counts(tab) == expected
  }

  expect tab.count(css(".is-blocking")) == 1
}

test "Glum to Worried goes out of its way at 3.0 mm, and not at 4.0" {
  tab = open_shot(between(:glum, :worried, 12, 30))
  expect counts(tab) == (3, 3)
  tab.type("Largest step", "40")
  expect counts(tab) == (3, 0)
}

test "lips that widen for a required mouth aren't going out of their way" {
  tab = open_shot(between(:astonished, :curious, 16, 40))
  require_mouth(tab, 8, "EE")
  expect counts(tab) == (2, 0)
}

test "the printed list and the copied one say that Astonished to Curious goes out of its way" {
  tab = open_shot(between(:astonished, :curious, 16, 25))
  tab.click("Copy")
  tab.set_printing(true)
  expect (tab.has_text(css("body"), marked), (tab.copied() else "").contains(marked))
    == (true, true)
}
