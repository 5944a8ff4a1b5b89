// Reads the page back, without changing it. working.tests has the helpers that work it.
import test_tabs { BrowserTab, css }
import ./face { Face }
import ./samples { face_coded }

pub fn strip_codes(tab: BrowserTab) -> List<Text> { tab.texts(css(".strip .code")) }
pub fn strip_faces(tab: BrowserTab) -> List<Face> { strip_codes(tab).map(code => face_coded(code)) }
pub fn ends(tab: BrowserTab) -> List<Text> { tab.texts(css(".end-face strong")) }

pub fn reason(tab: BrowserTab) -> List<Text> { tab.texts(css(".reason h2, .reason p")) }
pub fn offered(tab: BrowserTab) -> List<Text> { tab.texts(css(".changes button")) }

// Each pinned frame's number, and the name or the code of its face.
pub fn pins(tab: BrowserTab) -> List<Text> {
  (frames, names) =
    (tab.texts(css(".is-pinned .frame-number")), tab.texts(css(".is-pinned .pin-choice")))
  List.filled_by(frames.size, at => "{frames[at]}: {names[at]}")
}

// Each frame that requires a mouth, and that mouth.
pub fn mouths(tab: BrowserTab) -> List<Text> {
  frames = tab.texts(css(".strip li:has(.is-required) .frame-number"))
  shapes = tab.texts(css(".is-required"))
  List.filled_by(frames.size, at => "{frames[at]}: {shapes[at]}")
}

pub fn marks(tab: BrowserTab) -> List<Text> { tab.texts(css(".choice .warning")) }

// The saved text of the shot, and then that of the errand, which has the ticks.
pub fn saved_work(tab: BrowserTab) -> List<Text?> {
  ["shot", "errand"].map(key => tab.stored(:unsent, key))
}

// Only what's saved in the area :unsent outlasts a browser that's killed.
pub fn is_safe_from_a_crash(tab: BrowserTab) -> Bool {
  tab.stored_keys(:local).is_empty() and tab.stored_keys(:session).is_empty()
}
