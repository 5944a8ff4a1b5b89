// When a change to the shot can be undone, and what comes back.
import json
import random { Rng }
import test_tabs { BrowserTab, css, open_tab, role, wait }
import ./controls { Control, open_work }
import ./examples { Example }
import ./reading { ends, mouths, pins, saved_work, strip_codes }
import ./samples { between }
import ./shot { Shot }
import ./working {
  from_pin_menu, open_astonishing_news, open_example, open_shot, pick_key_face, pin_key_face,
  require_mouth, retime, send_to_the_kitchen,
}

with test_tabs

test "every change to the shot keeps her ticks, her mouths and her pins, or else can be undone" {
  tab = open_work()
  (before, pinned) = (saved_work(tab), tab.texts(css(".is-pinned .pin-choice")))
  each(Control.all).use(tab)
  expect saved_work(tab) != before
  if tab.is_visible("Undo") {
    tab.click("Undo")
    expect saved_work(tab) == before and tab.is_checked("Box 9 fetched")
  } else {
    expect saved_work(tab)[1] == before[1]
    expect ["EH", "OH"].all(mouth => tab.texts(css(".is-required")).has(mouth))
    expect pinned.size == 1 and tab.texts(css(".is-pinned .pin-choice")).has(pinned[0])
  }
}

// The text of each notice that has an Undo, with the newest first.
fn notices(tab: BrowserTab) -> List<Text> {
  tab.texts(css(".toast")).map(text => text.cut_text("Undo").0.trim().text())
}

test "another end offers Undo only if it clears some ticks" {
  tab = open_tab("/")
  is_ticked = each(false, true)
  if is_ticked { tab.click("Box 9 fetched") }
  tab.click("Ending face: Overjoyed")
  pick_key_face(tab, "Grinning")
  expect ends(tab) == ["Glum", "Grinning"]
  expect notices(tab) == if is_ticked { ["The ticks are cleared for the new shot."] } else { [] }
  if is_ticked {
    tab.click("Undo")
    expect ends(tab) == ["Glum", "Overjoyed"] and tab.is_checked("Box 9 fetched")
  }
}

test "moving a face and unpinning everything each have their own Undo" {
  tab = open_tab("/")
  from_pin_menu(tab, 3, "Pin all that are shown up to here")
  send_to_the_kitchen(tab, "13-15")
  tab.click("Unpin all")
  expect notices(tab) == ["Every frame is unpinned.", "Face 13-15 is out on the Kitchen set."]
  tab.click(css(".toast:first-child button", text: "Undo"))
  expect pins(tab) == ["2: 09-07", "3: 10-07"] and not strip_codes(tab).has("13-15")
  expect notices(tab) == ["Face 13-15 is out on the Kitchen set."]
  wait(1s)
  tab.click("Undo")
  expect pins(tab) == ["2: 09-07", "3: 10-07"] and strip_codes(tab).has("13-15")
}

test "unpinning everything can be undone, and neither changes her ticks" {
  tab = open_tab("/")
  from_pin_menu(tab, 4, "Pin all that are shown up to here")
  for box in [8, 9] { tab.click("Box {box} fetched") }
  (pinned, errand) = (pins(tab), tab.stored(:unsent, "errand"))
  tab.click("Unpin all")
  expect pins(tab).is_empty() and tab.stored(:unsent, "errand") == errand
  tab.click("Box 8 fetched")
  tab.click("Undo")
  expect pinned.size == 3 and pins(tab) == pinned
  expect tab.is_checked("Box 9 fetched") and not tab.is_checked("Box 8 fetched")
}

test "two pins or two mouths that are alike become one, with Undo" {
  tab = open_tab("/")
  tab.click("Box 8 fetched")
  is_a_hold = each(false, true)
  if is_a_hold {
    for frame in [5, 6] { pin_key_face(tab, frame, "Calm") }
  } else {
    require_mouth(tab, 6, "EH")
  }

  before = saved_work(tab)
  retime(tab, 7)
  expect mouths(tab) == ["4: EH"] and pins(tab).join("") == if is_a_hold { "4: Calm" } else { "" }
  expect saved_work(tab)[1] == before[1]
  tab.click("Undo")
  expect saved_work(tab) == before
}

test "going from one untouched example to another offers Undo only if a box is ticked" {
  tab = open_tab("/")
  open_example(tab, "“Wow!”")
  expect notices(tab).is_empty() and not tab.is_visible("Undo")
  tab.click("Box 13 fetched")
  open_example(tab, "“Mum!”")
  expect notices(tab) == ["An example has replaced your shot."]
  tab.click("Undo")
  expect ends(tab) == ["Calm", "Curious"] and tab.is_checked("Box 13 fetched")
}

test "a shot that an example has replaced can be had back" {
  tab = open_tab("/")
  tab.type("Frames", "14")
  require_mouth(tab, 9, "OH")
  before = strip_codes(tab)
  open_example(tab, "The tantrum")
  expect ends(tab) == ["Sulky", "Wailing"]
  tab.click("Undo")
  expect strip_codes(tab) == before and tab.texts(css(".is-required")) == ["EH", "OH"]
}

test "Undo leads back to her own shot, however many examples she looks at and for however long" {
  tab = open_work()
  before = saved_work(tab)
  tab.click("Pause")
  for label in ["The tantrum", "Hatching a plan", "Good news at last"] {
    open_example(tab, label)
    wait(1m)
  }

  expect not tab.is_checked("Box 9 fetched")
  tab.click("Undo")
  expect saved_work(tab) == before
}

fn open_half_shot() -> BrowserTab {
  tab = open_tab("/")
  from_pin_menu(tab, 5, "Pin all that are shown up to here")
  tab
}

const half_shot_pins: List<Text> = ["2: 09-07", "3: 10-07", "4: 11-11", "5: 12-11"]

test "Undo brings back her pins and her tick, though the first example had the same ends" {
  tab = open_half_shot()
  tab.click("Box 9 fetched")
  open_example(tab, "Good news at last")
  open_example(tab, each("“Wow!”", "Good news at last"))
  tab.click("Undo")
  expect ends(tab) == ["Glum", "Overjoyed"] and pins(tab) == half_shot_pins
  expect tab.is_checked("Box 9 fetched")
}

test "ticking a box doesn't make an example her own shot" {
  tab = open_half_shot()
  open_example(tab, "“Wow!”")
  tab.click(css(".box:first-child input"))
  open_example(tab, "“Mum!”")
  expect tab.count(css(".box.ticked")) == 0
  tab.click("Undo")
  expect ends(tab) == ["Glum", "Overjoyed"] and pins(tab) == half_shot_pins
}

test "changing an example does make it her own shot" {
  tab = open_half_shot()
  open_example(tab, "“Wow!”")
  tab.type("Frames", "12")
  open_example(tab, "“Mum!”")
  tab.click("Undo")
  expect ends(tab) == ["Calm", "Curious"] and tab.value("Frames") == "12" and pins(tab).is_empty()
}

test "an example that has only been pinned is her own shot, and can be had back" {
  tab = open_tab("/")
  from_pin_menu(tab, 2, "Pin the face that's shown")
  open_example(tab, each("Good news at last", "The tantrum"))
  expect pins(tab).is_empty()
  tab.click("Undo")
  expect pins(tab) == ["2: 09-07"]
}

test "Undo is withdrawn once the new shot has been changed, in this tab or another" {
  tab = open_work()
  open_example(tab, "Good news at last")
  expect tab.is_visible("Undo")
  changer = if each(false, true) { open_tab("/") } else { tab }
  each(Control.frames, Control.retiming, Control.mouth, Control.pin_shown, Control.pin_up_to)
    .use(changer)
  expect not tab.is_visible("Undo")
}

test "two tabs can each pin a frame, and an Undo in one can't take away the other's pin" {
  (tab, other) = (open_tab("/"), open_tab("/"))
  from_pin_menu(tab, 2, "Pin the face that's shown")
  from_pin_menu(other, 3, "Pin the face that's shown")
  expect pins(tab) == ["2: 09-07", "3: 10-07"]
  tab.click("Unpin all")
  pin_key_face(other, 6, "Calm")
  expect not tab.is_visible("Undo") and pins(tab) == ["6: Calm"]
}

test "choosing the mouth that a frame already has leaves Undo, and choosing another withdraws it" {
  tab = open_shot(between(:glum, :overjoyed, 20, 40), [(11, :astonished)])
  tab.click("Unpin all")
  require_mouth(tab, 3, "Any mouth")
  tab.click("Undo")
  expect pins(tab) == ["11: Astonished"]
  tab.click("Unpin all")
  require_mouth(tab, 3, "OO")
  expect not tab.is_visible("Undo")
}

test "retiming to the length that the shot has changes nothing, and leaves an Undo on offer" {
  tab = open_astonishing_news()
  open_example(tab, "“Mum!”")
  before = saved_work(tab)
  retime(tab, 12)
  expect not tab.is_visible(role(:dialog)) and saved_work(tab) == before
  tab.click("Undo")
  expect pins(tab) == ["11: Astonished"]
}

// Asks for what's already so, of the shot in the test below.
fn use_in_vain(control: Control, tab: BrowserTab) {
  match control {
    :frames => tab.type("Frames", "9")
    :retiming => retime(tab, 9)
    :limit => tab.type("Largest step", "40")
    :mouth => {
      require_mouth(tab, 3, "Any mouth")
      require_mouth(tab, 5, "OO")
    }
    :pin_picked => {
      from_pin_menu(tab, 2, "Pick another face…")
      pick_key_face(tab, "Calm")
    }
    :pin_up_to => from_pin_menu(tab, 2, "Pin all that are shown up to here")
    :reversal => tab.click("Reverse the shot")
    :starting_face | :ending_face => {
      tab.click(if control == :starting_face { "Starting face: Calm" } else { "Ending face: Calm" })
      pick_key_face(tab, "Calm")
    }
    :library_face => {
      tab.click(role(:tab, "Library"))
      tab.type(css("input[type=search]"), "Calm")
      wait(1s)
      tab.click("Use 30-02")
      tab.click("As the starting face")
    }
    // Opening the example that's already open is tested above. The rest always change the shot.
    :example | :example_with_the_same_ends | :pin_shown | :unpin_all => {}
    :lookalike | :offer_for_blocked | :limit_for_course => {}
  }
}

test "nothing that leaves the shot as it is withdraws Undo, in this tab or another" {
  set_time_limit(120s)
  tab = open_shot(between(:calm, :pleased, 9, 40), [(2, :calm)])
  tab.click(css(".box:first-child input"))
  pin_key_face(tab, 8, "Calm")
  require_mouth(tab, 5, "OO")
  before = saved_work(tab)

  // With Calm at both ends, the shot is the same when it's reversed.
  tab.click("Ending face: Pleased")
  pick_key_face(tab, "Calm")
  user = if each(false, true) { open_tab("/") } else { tab }
  for control in Control.all {
    use_in_vain(control, user)
    expect (control, tab.is_visible("Undo")) == (control, true)
  }

  tab.click("Undo")
  expect saved_work(tab) == before
}

// The rest plays random sessions, and keeps a plain record of the work that Undo has to bring back.
type Step =
  | look_at(Example, is_in_another_tab: Bool)
  | tick
  | pin
  | reverse_twice
  | unpin_all
  | undo

data Work { shot: Shot, ticked: List<Text> }

fn work_in(tab: BrowserTab) -> Work {
  saved = json.try_decode<Shot>(tab.stored(:unsent, "shot") else "")
  Work { shot: saved else Example.good_news.shot(), ticked: tab.texts(css(".box.ticked .lid b")) }
}

data Record {
  // Whether she has changed the shot that's shown. Ticking a box doesn't count.
  is_her_own: Bool = false,
  owed: Work? = none,
}

fn Record.take_step(edit self, step: Step, tab: BrowserTab, other: BrowserTab) {
  before = work_in(tab)
  match step {
    :look_at(example, is_in_another_tab) => {
      // An Undo is offered in the tab that replaced her shot.
      open_example(if is_in_another_tab and not @is_her_own { other } else { tab }, example.label)
      expect work_in(tab).shot == example.shot()
      if @is_her_own and before.shot != example.shot() { (@is_her_own, @owed) = (false, before) }
    }
    :tick => if tab.count(css(".box:not(.ticked)")) > 0 {
      tab.click("{tab.texts(css(".box:not(.ticked) .lid b"))[0]} fetched")
    }
    :pin => if not before.shot.pins.has(1) {
      from_pin_menu(tab, 2, "Pin the face that's shown")
      (@is_her_own, @owed) = (true, none)
    }
    :reverse_twice => {
      for _ in 0..2 { tab.click("Reverse the shot") }
      (@is_her_own, @owed) = (true, none)
    }
    :unpin_all => if not before.shot.pins.is_empty() {
      tab.click("Unpin all")
      (@is_her_own, @owed) = (true, before)
    }
    :undo => if @owed is some(owed) {
      tab.click("Undo")
      back = work_in(tab)
      expect back.shot == owed.shot and owed.ticked.all(box => back.ticked.has(box))
      (@is_her_own, @owed) = (true, none)
    }
  }

  if @owed is not none { expect tab.is_visible("Undo") }
}

// The first has her shot's ends, so it leaves the ticks. The last is blocked.
const looked_at = [Example.good_news, Example.wow, Example.too_quick]

fn draw_step(edit rng: Rng) -> Step {
  match rng.below(12) {
    0..5 => :look_at(looked_at[rng.below(3)], rng.chance(0.2))
    5..8 => :tick
    8 => :pin
    9 => if rng.chance(0.5) { :reverse_twice } else { :unpin_all }
    else => :undo
  }
}

test "whatever she looks at or ticks, Undo brings back the last shot that was her own" {
  set_time_limit(120s)
  var rng = random.new(each(1, 2, 3, 4))
  (tab, other) = (open_tab("/"), open_tab("/"))
  for it in [tab, other] { it.click("Pause") }
  var record = Record {}
  for step in [Step.pin] + List.filled_by(40, _ => draw_step(edit rng)) + [Step.undo] {
    record.take_step(step, tab, other)
  }
}
