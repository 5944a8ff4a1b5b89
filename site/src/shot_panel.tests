import test_tabs { BrowserTab, css, open_tab, role, wait }
import ./reading { open_example, require_mouth }

with test_tabs

// Every way that the page has to change a shot.
type Control =
  | frames
  | limit
  | mouth
  | reversal
  | starting_face
  | ending_face
  | library_face
  | example
  | example_with_the_same_ends
  | lookalike
  | retiming
  | limit_for_course

fn Control.use(self, tab: BrowserTab) {
  match self {
    :frames => tab.type("Frames", "15")
    :limit => tab.type("Largest step", "60")
    :mouth => require_mouth(tab, 3, "FF")
    :reversal => tab.click("Reverse the shot")
    :starting_face | :ending_face => {
      tab.click(
        css(".end-face", showing: if self == :starting_face { "Glum" } else { "Overjoyed" })
      )
      tab.click(css(".key-faces .tile", showing: "Calm"))
    }
    :library_face => {
      tab.click(role(:tab, "Library"))
      tab.click("Use 01-11")
      tab.click("As the starting face")
    }
    :example => open_example(tab, "The tantrum")
    :example_with_the_same_ends => open_example(tab, "Good news at last")
    :lookalike => {
      tab.click("08-24 isn't there")
      tab.click("It's out on the Kitchen set")
      tab.click("Dismiss")
      tab.click(css(".changes button:first-of-type"))
    }
    :retiming => {
      tab.type("Largest step", "20")
      tab.click(css(".changes button:first-of-type"))
    }
    :limit_for_course => {
      tab.type("Frames", "16")
      tab.type("Largest step", "30")
      tab.click(css(".course-offer button"))
    }
  }
}

// A shot of her own, with two required mouths and a box ticked.
fn open_work() -> BrowserTab {
  tab = open_tab("/")
  tab.type("Frames", "14")
  require_mouth(tab, 9, "OH")
  tab.click("Box 9 fetched")
  tab
}

fn saved_work(tab: BrowserTab) -> List<Text?> {
  ["shot", "errand"].map(key => tab.stored(:unsent, key))
}

test "every change to the shot keeps her ticks and her mouths, or else can be undone" {
  tab = open_work()
  before = saved_work(tab)
  each(Control.all).use(tab)
  expect saved_work(tab) != before
  if tab.is_visible("Undo") {
    tab.click("Undo")
    expect saved_work(tab) == before and tab.is_checked("Box 9 fetched")
  } else {
    expect saved_work(tab)[1] == before[1]
    expect ["EH", "OH"].all(mouth => tab.texts(css(".is-required")).has(mouth))
  }
}

test "Undo leads back to her own shot, however many examples she looks at and for however long" {
  tab = open_work()
  before = saved_work(tab)
  tab.click("Pause")
  for label in ["The tantrum", "Hatching a plan", "Good news at last"] {
    open_example(tab, label)
    wait(1m)
  }

  expect not tab.is_checked("Box 9 fetched")
  tab.click("Undo")
  expect saved_work(tab) == before
}

test "Undo is withdrawn once the new shot has been changed, in this tab or another" {
  tab = open_work()
  open_example(tab, "Good news at last")
  expect tab.is_visible("Undo")
  changer = if each(false, true) { open_tab("/") } else { tab }
  each(Control.frames, Control.mouth).use(changer)
  expect not tab.is_visible("Undo")
}

test "another end is another errand, with no ticks" {
  tab = open_work()
  each(Control.starting_face, Control.ending_face, Control.library_face).use(tab)
  expect tab.stored(:unsent, "errand") == `{"style":"together","fetched":[]}`
}
