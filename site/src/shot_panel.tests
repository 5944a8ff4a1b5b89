import test_tabs
import ./controls { Control, open_work }
import ./reading { pins }

with test_tabs

test "another end is another errand, with no ticks" {
  tab = open_work()
  each(Control.starting_face, Control.ending_face, Control.library_face).use(tab)
  expect tab.stored(:unsent, "errand") == `{"style":"together","fetched":[]}`
}

test "changing an end, the frames or the limit leaves each pin on its frame" {
  tab = open_work()
  before = pins(tab)
  each(
    Control.starting_face, Control.ending_face, Control.library_face, Control.frames, Control.limit,
  ).use(tab)
  expect before.size == 1 and pins(tab) == before
}
