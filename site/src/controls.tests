// Every way that the page has to change a shot, for the tests that try them all.
import test_tabs { BrowserTab, css, open_tab, role }
import ./working {
  from_pin_menu, open_example, pick_key_face, pin_key_face, require_mouth, retime,
  send_to_the_kitchen,
}

pub type Control =
  | frames
  | retiming
  | limit
  | mouth
  | pin_picked
  | pin_shown
  | pin_up_to
  | unpin_all
  | reversal
  | starting_face
  | ending_face
  | library_face
  | example
  | example_with_the_same_ends
  | lookalike
  | offer_for_blocked
  | limit_for_course

pub fn Control.use(self, tab: BrowserTab) {
  match self {
    :frames => tab.type("Frames", "15")
    :retiming => retime(tab, 11)
    :limit => tab.type("Largest step", "60")
    :mouth => require_mouth(tab, 3, "FF")
    :pin_picked => pin_key_face(tab, 3, "Worried")
    :pin_shown => from_pin_menu(tab, 3, "Pin the face that's shown")
    :pin_up_to => from_pin_menu(tab, 6, "Pin all that are shown up to here")
    :unpin_all => tab.click("Unpin all")
    :reversal => tab.click("Reverse the shot")
    :starting_face | :ending_face => {
      tab.click(
        css(".end-face", showing: if self == :starting_face { "Glum" } else { "Overjoyed" })
      )
      pick_key_face(tab, "Calm")
    }
    :library_face => {
      tab.click(role(:tab, "Library"))
      tab.click("Use 01-11")
      tab.click("As the starting face")
    }
    :example => open_example(tab, "The tantrum")
    :example_with_the_same_ends => open_example(tab, "Good news at last")
    :lookalike => {
      send_to_the_kitchen(tab, "08-24")
      tab.click("Dismiss")
      tab.click(css(".changes button:first-of-type"))
    }
    :offer_for_blocked => {
      tab.type("Largest step", "20")
      tab.click(css(".changes button:first-of-type"))
    }
    :limit_for_course => {
      tab.type("Frames", "16")
      tab.type("Largest step", "30")
      tab.click(css(".course-offer button"))
    }
  }
}

// A shot of her own, with two required mouths, a pin and a box ticked.
pub fn open_work() -> BrowserTab {
  tab = open_tab("/")
  tab.type("Frames", "14")
  require_mouth(tab, 9, "OH")
  from_pin_menu(tab, 7, "Pin the face that's shown")
  tab.click("Box 9 fetched")
  tab
}
