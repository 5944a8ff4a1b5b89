import test_tabs { BrowserTab, css, open_tab, role, wait }
import ./reading { ends, pins, saved_work }
import ./samples { between }
import ./working {
  from_pin_menu, open_example, open_shot, pick_key_face, pin_key_face, require_mouth, retime,
  send_to_the_kitchen,
}

with test_tabs

// Every way that the page has to change a shot.
type Control =
  | frames
  | retiming
  | limit
  | mouth
  | pin_picked
  | pin_shown
  | pin_up_to
  | unpin_all
  | reversal
  | starting_face
  | ending_face
  | library_face
  | example
  | example_with_the_same_ends
  | lookalike
  | offer_for_blocked
  | limit_for_course

fn Control.use(self, tab: BrowserTab) {
  match self {
    :frames => tab.type("Frames", "15")
    :retiming => retime(tab, 11)
    :limit => tab.type("Largest step", "60")
    :mouth => require_mouth(tab, 3, "FF")
    :pin_picked => pin_key_face(tab, 3, "Worried")
    :pin_shown => from_pin_menu(tab, 3, "Pin the face that's shown")
    :pin_up_to => from_pin_menu(tab, 6, "Pin all that are shown up to here")
    :unpin_all => tab.click("Unpin all")
    :reversal => tab.click("Reverse the shot")
    :starting_face | :ending_face => {
      tab.click(
        css(".end-face", showing: if self == :starting_face { "Glum" } else { "Overjoyed" })
      )
      pick_key_face(tab, "Calm")
    }
    :library_face => {
      tab.click(role(:tab, "Library"))
      tab.click("Use 01-11")
      tab.click("As the starting face")
    }
    :example => open_example(tab, "The tantrum")
    :example_with_the_same_ends => open_example(tab, "Good news at last")
    :lookalike => {
      send_to_the_kitchen(tab, "08-24")
      tab.click("Dismiss")
      tab.click(css(".changes button:first-of-type"))
    }
    :offer_for_blocked => {
      tab.type("Largest step", "20")
      tab.click(css(".changes button:first-of-type"))
    }
    :limit_for_course => {
      tab.type("Frames", "16")
      tab.type("Largest step", "30")
      tab.click(css(".course-offer button"))
    }
  }
}

// A shot of her own, with two required mouths, a pin and a box ticked.
fn open_work() -> BrowserTab {
  tab = open_tab("/")
  tab.type("Frames", "14")
  require_mouth(tab, 9, "OH")
  from_pin_menu(tab, 7, "Pin the face that's shown")
  tab.click("Box 9 fetched")
  tab
}

test "every change to the shot keeps her ticks, her mouths and her pins, or else can be undone" {
  tab = open_work()
  (before, pinned) = (saved_work(tab), tab.texts(css(".is-pinned .pin-choice")))
  each(Control.all).use(tab)
  expect saved_work(tab) != before
  if tab.is_visible("Undo") {
    tab.click("Undo")
    expect saved_work(tab) == before and tab.is_checked("Box 9 fetched")
  } else {
    expect saved_work(tab)[1] == before[1]
    expect ["EH", "OH"].all(mouth => tab.texts(css(".is-required")).has(mouth))
    expect pinned.size == 1 and tab.texts(css(".is-pinned .pin-choice")).has(pinned[0])
  }
}

test "Undo leads back to her own shot, however many examples she looks at and for however long" {
  tab = open_work()
  before = saved_work(tab)
  tab.click("Pause")
  for label in ["The tantrum", "Hatching a plan", "Good news at last"] {
    open_example(tab, label)
    wait(1m)
  }

  expect not tab.is_checked("Box 9 fetched")
  tab.click("Undo")
  expect saved_work(tab) == before
}

fn open_half_shot() -> BrowserTab {
  tab = open_tab("/")
  from_pin_menu(tab, 5, "Pin all that are shown up to here")
  tab
}

const half_shot_pins: List<Text> = ["2: 09-07", "3: 10-07", "4: 11-11", "5: 12-11"]

test "Undo brings back her pins and her tick, though the first example had the same ends" {
  tab = open_half_shot()
  tab.click("Box 9 fetched")
  open_example(tab, "Good news at last")
  open_example(tab, each("“Wow!”", "Good news at last"))
  tab.click("Undo")
  expect ends(tab) == ["Glum", "Overjoyed"] and pins(tab) == half_shot_pins
  expect tab.is_checked("Box 9 fetched")
}

test "ticking a box doesn't make an example her own shot" {
  tab = open_half_shot()
  open_example(tab, "“Wow!”")
  tab.click(css(".box:first-child input"))
  open_example(tab, "“Mum!”")
  expect tab.count(css(".box.ticked")) == 0
  tab.click("Undo")
  expect ends(tab) == ["Glum", "Overjoyed"] and pins(tab) == half_shot_pins
}

test "changing an example does make it her own shot" {
  tab = open_half_shot()
  open_example(tab, "“Wow!”")
  tab.type("Frames", "12")
  open_example(tab, "“Mum!”")
  tab.click("Undo")
  expect ends(tab) == ["Calm", "Curious"] and tab.value("Frames") == "12" and pins(tab).is_empty()
}

test "Undo is withdrawn once the new shot has been changed, in this tab or another" {
  tab = open_work()
  open_example(tab, "Good news at last")
  expect tab.is_visible("Undo")
  changer = if each(false, true) { open_tab("/") } else { tab }
  each(Control.frames, Control.retiming, Control.mouth, Control.pin_shown, Control.pin_up_to)
    .use(changer)
  expect not tab.is_visible("Undo")
}

test "choosing the mouth that a frame already has leaves Undo, and choosing another withdraws it" {
  tab = open_shot(between(:glum, :overjoyed, 20, 40), [(11, :astonished)])
  tab.click("Unpin all")
  require_mouth(tab, 3, "Any mouth")
  tab.click("Undo")
  expect pins(tab) == ["11: Astonished"]
  tab.click("Unpin all")
  require_mouth(tab, 3, "OO")
  expect not tab.is_visible("Undo")
}

// Asks for what's already so, of the shot in the test below.
fn Control.use_in_vain(self, tab: BrowserTab) {
  match self {
    :frames => tab.type("Frames", "9")
    :retiming => retime(tab, 9)
    :limit => tab.type("Largest step", "40")
    :mouth => {
      require_mouth(tab, 3, "Any mouth")
      require_mouth(tab, 5, "OO")
    }
    :pin_picked => {
      from_pin_menu(tab, 2, "Pick another face…")
      pick_key_face(tab, "Calm")
    }
    :pin_up_to => from_pin_menu(tab, 2, "Pin all that are shown up to here")
    :reversal => tab.click("Reverse the shot")
    :starting_face | :ending_face => {
      tab.click(if self == :starting_face { "Starting face: Calm" } else { "Ending face: Calm" })
      pick_key_face(tab, "Calm")
    }
    :library_face => {
      tab.click(role(:tab, "Library"))
      tab.type(css("input[type=search]"), "Calm")
      wait(1s)
      tab.click("Use 30-02")
      tab.click("As the starting face")
    }
    // Opening the example that's already open is tested above. The rest always change the shot.
    :example | :example_with_the_same_ends | :pin_shown | :unpin_all => {}
    :lookalike | :offer_for_blocked | :limit_for_course => {}
  }
}

test "nothing that leaves the shot as it is withdraws Undo, in this tab or another" {
  set_time_limit(120s)
  tab = open_shot(between(:calm, :pleased, 9, 40), [(2, :calm)])
  tab.click(css(".box:first-child input"))
  pin_key_face(tab, 8, "Calm")
  require_mouth(tab, 5, "OO")
  before = saved_work(tab)

  // With Calm at both ends, the shot is the same when it's reversed.
  tab.click("Ending face: Pleased")
  pick_key_face(tab, "Calm")
  user = if each(false, true) { open_tab("/") } else { tab }
  for control in Control.all {
    control.use_in_vain(user)
    expect (control, tab.is_visible("Undo")) == (control, true)
  }

  tab.click("Undo")
  expect saved_work(tab) == before
}

test "another end is another errand, with no ticks" {
  tab = open_work()
  each(Control.starting_face, Control.ending_face, Control.library_face).use(tab)
  expect tab.stored(:unsent, "errand") == `{"style":"together","fetched":[]}`
}

test "changing an end, the frames or the limit leaves each pin on its frame" {
  tab = open_work()
  before = pins(tab)
  each(
    Control.starting_face, Control.ending_face, Control.library_face, Control.frames, Control.limit,
  ).use(tab)
  expect before.size == 1 and pins(tab) == before
}

test "an example that has only been pinned is her own shot, and can be had back" {
  tab = open_tab("/")
  from_pin_menu(tab, 2, "Pin the face that's shown")
  open_example(tab, each("Good news at last", "The tantrum"))
  expect pins(tab).is_empty()
  tab.click("Undo")
  expect pins(tab) == ["2: 09-07"]
}

test "two tabs can each pin a frame, and an Undo in one can't take away the other's pin" {
  (tab, other) = (open_tab("/"), open_tab("/"))
  from_pin_menu(tab, 2, "Pin the face that's shown")
  from_pin_menu(other, 3, "Pin the face that's shown")
  expect pins(tab) == ["2: 09-07", "3: 10-07"]
  tab.click("Unpin all")
  pin_key_face(other, 6, "Calm")
  expect not tab.is_visible("Undo") and pins(tab) == ["6: Calm"]
}
