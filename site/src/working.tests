// Opens the page and works its controls. Frames count from 1, as they do there.
import json
import test_tabs { BrowserTab, css, open_tab, role }
import ./expressions { Expression }
import ./face { Face }
import ./reading { strip_faces }
import ./samples { between }
import ./shot { Shot }
import ./stock { Stock }

// Opens the page on a saved shot, and pauses the loops, which would only slow the test.
pub fn open_shot(shot: Shot, pinned: [(Int, Expression)] = []) -> BrowserTab {
  tab = open_tab("/")
  set_shot(tab, shot)
  tab.reload()
  tab.click("Pause")
  for (frame, expression) in pinned { pin_key_face(tab, frame, expression.label) }
  tab
}

pub fn open_astonishing_news() -> BrowserTab {
  open_shot(between(:glum, :overjoyed, 20, 40), [(11, :astonished)])
}

// These change what's saved, as another tab would.
pub fn set_shot(tab: BrowserTab, shot: Shot) { tab.store(:unsent, "shot", json.encode(shot)) }
pub fn set_stock(tab: BrowserTab, stock: Stock) { tab.store(:unsent, "stock", json.encode(stock)) }

pub fn open_example(tab: BrowserTab, label: Str) {
  tab.click("Examples")
  tab.click(label)
}

// Chooses from the picker that's open.
pub fn pick_key_face(tab: BrowserTab, name: Str) { tab.click(css(".key-faces .name", text: name)) }

pub fn require_mouth(tab: BrowserTab, frame: Int, shape: Str) {
  tab.click("Mouth on frame {frame}")
  tab.click(role(:menuitemradio, shape))
}

pub fn from_pin_menu(tab: BrowserTab, frame: Int, item: Str) {
  tab.click("Pin on frame {frame}")
  tab.click(role(:menuitem, item))
}

pub fn pin_key_face(tab: BrowserTab, frame: Int, name: Str) {
  from_pin_menu(tab, frame, "Pick a face to pin…")
  pick_key_face(tab, name)
}

pub fn retime(tab: BrowserTab, frames: Int) {
  tab.click("Retime…")
  tab.type("New length, in frames", "{frames}")
  tab.click("Retime")
}

// Says that a face on the list of boxes isn't in its slot.
pub fn send_to_the_kitchen(tab: BrowserTab, code: Str) {
  tab.click("{code} isn't there")
  tab.click("It's out on the Kitchen set")
}

// Marks a pair of paints, such as "Peach and Rose", or lifts its mark.
pub fn switch_pair(tab: BrowserTab, pair: Str) {
  tab.click(role(:tab, "Paint"))
  tab.click("{pair} are mismatched")
  tab.click(role(:tab, "Finder"))
}

// Chooses each sequence in turn, from A on, and gives its faces.
pub fn sequences(tab: BrowserTab) -> List<List<Face>> {
  expect tab.count(css(".choice")) > 0
  var found = List<List<Face>>()
  for at in 1..=tab.count(css(".choice")) {
    tab.click(css(".choice:nth-of-type({at})"))
    found.push(strip_faces(tab))
  }

  found
}
