// Plays random sessions, and keeps a plain record of the work that Undo has to bring back.
import json
import random { Rng }
import test_tabs { BrowserTab, css, open_tab }
import ./examples { Example }
import ./shot { Shot }
import ./working { from_pin_menu, open_example }

with test_tabs

type Step =
  | look_at(Example, is_in_another_tab: Bool)
  | tick
  | pin
  | reverse_twice
  | unpin_all
  | undo

data Work { shot: Shot, ticked: List<Text> }

fn work_in(tab: BrowserTab) -> Work {
  saved = json.try_decode<Shot>(tab.stored(:unsent, "shot") else "")
  Work { shot: saved else Example.good_news.shot(), ticked: tab.texts(css(".box.ticked .lid b")) }
}

data Record {
  // Whether she has changed the shot that's shown. Ticking a box doesn't count.
  is_her_own: Bool = false,
  owed: Work? = none,
}

fn Record.take_step(edit self, step: Step, tab: BrowserTab, other: BrowserTab) {
  before = work_in(tab)
  match step {
    :look_at(example, is_in_another_tab) => {
      // An Undo is offered in the tab that replaced her shot.
      open_example(if is_in_another_tab and not @is_her_own { other } else { tab }, example.label)
      expect work_in(tab).shot == example.shot()
      if @is_her_own and before.shot != example.shot() { (@is_her_own, @owed) = (false, before) }
    }
    :tick => if tab.count(css(".box:not(.ticked)")) > 0 {
      tab.click("{tab.texts(css(".box:not(.ticked) .lid b"))[0]} fetched")
    }
    :pin => if not before.shot.pins.has(1) {
      from_pin_menu(tab, 2, "Pin the face that's shown")
      (@is_her_own, @owed) = (true, none)
    }
    :reverse_twice => {
      for _ in 0..2 { tab.click("Reverse the shot") }
      (@is_her_own, @owed) = (true, none)
    }
    :unpin_all => if not before.shot.pins.is_empty() {
      tab.click("Unpin all")
      (@is_her_own, @owed) = (true, before)
    }
    :undo => if @owed is some(owed) {
      tab.click("Undo")
      back = work_in(tab)
      expect back.shot == owed.shot and owed.ticked.all(box => back.ticked.has(box))
      (@is_her_own, @owed) = (true, none)
    }
  }

  if @owed is not none { expect tab.is_visible("Undo") }
}

// The first has her shot's ends, so it leaves the ticks. The last is blocked.
const looked_at = [Example.good_news, Example.wow, Example.too_quick]

fn draw_step(edit rng: Rng) -> Step {
  match rng.below(12) {
    0..5 => :look_at(looked_at[rng.below(3)], rng.chance(0.2))
    5..8 => :tick
    8 => :pin
    9 => if rng.chance(0.5) { :reverse_twice } else { :unpin_all }
    else => :undo
  }
}

test "whatever she looks at or ticks, Undo brings back the last shot that was her own" {
  set_time_limit(120s)
  var rng = random.new(each(1, 2, 3, 4))
  (tab, other) = (open_tab("/"), open_tab("/"))
  for it in [tab, other] { it.click("Pause") }
  var record = Record {}
  for step in [Step.pin] + List.filled_by(40, _ => draw_step(edit rng)) + [Step.undo] {
    record.take_step(step, tab, other)
  }
}
