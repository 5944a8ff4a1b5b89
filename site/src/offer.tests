import test_tabs { BrowserTab, open_tab, wait }
import ./reading { offered, pins }
import ./working { from_pin_menu, pick_key_face }

with test_tabs

// Each offer here is to unpin one more frame.
fn open_mismatched_pins() -> BrowserTab {
  tab = open_tab("/")
  tab.click("Pause")
  from_pin_menu(tab, 9, "Pin all that are shown up to here")
  tab.click("Ending face: Overjoyed")
  pick_key_face(tab, "Pleased")
  expect offered(tab) == ["Unpin frame 3"]
  tab
}

test "a double click takes one offer, and a click a second later takes the next" {
  tab = open_mismatched_pins()
  before = pins(tab)
  tab.resize(1366, 768)
  tab.double_click("Unpin frame 3")
  expect pins(tab) == before.filter(pin => pin != "3: 10-07") and pins(tab).has("4: 11-11")
  wait(1s)
  tab.click("Unpin frame 4")
  expect pins(tab) == before.filter(pin => pin != "3: 10-07" and pin != "4: 11-11")
}

test "the keyboard stays on the offers, and a held Enter takes just one" {
  tab = open_mismatched_pins()
  tab.focus("Unpin frame 3")
  tab.key_down("enter")
  for _ in 0..3 { tab.key_repeat("enter") }
  tab.key_up("enter")
  expect tab.is_focused("Unpin frame 4")
  wait(1s)
  tab.press("enter")
  expect pins(tab).size == 6
}
