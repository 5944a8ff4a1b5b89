// Reads the page back, for the page tests.
import json
import test_tabs { BrowserTab, css, open_tab }
import ./expressions { Expression }
import ./face { Face }
import ./library
import ./shot { Shot }
import ./stock { Stock }

pub fn face_coded(code: Str) -> Face {
  (box, slot) = code.cut('-')
  library.faces[((box.to_int() else 0) - 1) * 24 + (slot?.to_int() else 0) - 1]
}

pub fn strip_codes(tab: BrowserTab) -> List<Text> { tab.texts(css(".strip .code")) }
pub fn strip_faces(tab: BrowserTab) -> List<Face> { strip_codes(tab).map(code => face_coded(code)) }
pub fn ends(tab: BrowserTab) -> List<Text> { tab.texts(css(".end-face strong")) }

pub fn reason(tab: BrowserTab) -> List<Text> { tab.texts(css(".reason h2, .reason p")) }
pub fn offered(tab: BrowserTab) -> List<Text> { tab.texts(css(".changes button")) }

pub fn require_mouth(tab: BrowserTab, frame: Int, shape: Str) {
  tab.click("Mouth on frame {frame}")
  tab.click(test_tabs.role(:menuitemradio, shape))
}

pub fn from_pin_menu(tab: BrowserTab, frame: Int, item: Str) {
  tab.click("Pin on frame {frame}")
  tab.click(test_tabs.role(:menuitem, item))
}

pub fn pin_key_face(tab: BrowserTab, frame: Int, name: Str) {
  from_pin_menu(tab, frame, "Pick a face to pin…")
  tab.click(css(".key-faces .name", text: name))
}

// Each pinned frame's number, and the name or the code of its face.
pub fn pins(tab: BrowserTab) -> List<Text> {
  (frames, names) =
    (tab.texts(css(".is-pinned .frame-number")), tab.texts(css(".is-pinned .pin-choice")))
  List.filled_by(frames.size, at => "{frames[at]}: {names[at]}")
}

pub fn retime(tab: BrowserTab, frames: Int) {
  tab.click("Retime…")
  tab.type("New length, in frames", "{frames}")
  tab.click("Retime")
}

pub fn open_shot(shot: Shot, pinned: [(Int, Expression)] = []) -> BrowserTab {
  tab = open_tab("/")
  tab.click("Pause")
  tab.store(:unsent, "shot", json.encode(shot))
  for (frame, expression) in pinned { pin_key_face(tab, frame, expression.label) }
  tab
}

// Each sequence's faces, with A's first.
pub fn sequences(tab: BrowserTab) -> List<List<Face>> {
  expect tab.count(css(".choice")) > 0
  var found = List<List<Face>>()
  for at in 1..=tab.count(css(".choice")) {
    tab.click(css(".choice:nth-of-type({at})"))
    found.push(strip_faces(tab))
  }

  found
}

pub fn marks(tab: BrowserTab) -> List<Text> { tab.texts(css(".choice .warning")) }

pub fn largest_step(faces: [Face], from: Int, to: Int) -> Int {
  sizes_between(faces[from - 1..to]).max() else 0
}

// Changes the stock as another tab would.
pub fn set_stock(tab: BrowserTab, stock: Stock) { tab.store(:unsent, "stock", json.encode(stock)) }

// Only what's saved in the area :unsent outlasts a browser that's killed.
pub fn is_safe_from_a_crash(tab: BrowserTab) -> Bool {
  tab.stored_keys(:local).is_empty() and tab.stored_keys(:session).is_empty()
}

pub fn open_example(tab: BrowserTab, label: Str) {
  tab.click("Examples")
  tab.click(label)
}

// The sizes of the steps between some faces, in tenths of a millimetre.
pub fn sizes_between(faces: [Face]) -> List<Int> {
  List.filled_by(faces.size - 1, at => {
    (a, b) = (faces[at].pose, faces[at + 1].pose)
    [
      a.jaw - b.jaw,
      a.lip_width - b.lip_width,
      a.lip_curl - b.lip_curl,
      a.brow_lift - b.brow_lift,
      a.brow_tilt - b.brow_tilt,
    ].sum(change => change.abs())
  })
}

pub fn in_mm(tenths: Int) -> Text { "{tenths / 10}.{tenths % 10}" }
