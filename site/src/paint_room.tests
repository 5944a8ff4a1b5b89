import test_tabs { BrowserTab, css, open_tab, role }
import ./reading { strip_faces }
import ./working { switch_pair }

with test_tabs

fn uses(tab: BrowserTab, batch: Batch) -> Bool { strip_faces(tab).any(face => face.batch == batch) }

test "the room shows each pair once, with the workshop's marks" {
  tab = open_tab("/")
  tab.click(role(:tab, "Paint"))
  expect tab.count(css(".pairs li")) == 10
  expect tab.texts(css(".is-mismatched b"))
    == ["Apricot", "Ivory", "Rose", "Honey", "Rose", "Ivory"]
  expect tab.texts(css(".pairs li:first-child small")) == ["420 faces", "253 faces"]
}

test "a new mark takes a batch out of every sequence, outlasts a reload, and can be lifted" {
  tab = open_tab("/")
  expect uses(tab, :rose) and uses(tab, :peach)
  switch_pair(tab, "Peach and Rose")
  tab.reload()
  for label in tab.texts(css(".choice strong")).reversed() {
    tab.click(css(".choice strong", text: label))
    expect strip_faces(tab).size == 10 and not uses(tab, :rose)
  }

  switch_pair(tab, "Peach and Rose")
  expect uses(tab, :rose)
}

test "ends in mismatched paint block the shot, until one is changed for a lookalike" {
  tab = open_tab("/")
  switch_pair(tab, "Peach and Apricot")
  expect tab.is_visible(
    "The starting face is in Apricot paint and the ending face is in Peach, which are marked as mismatched."
  )
  tab.click(css(".changes button:first-of-type"))
  expect tab.is_visible("Boxes to fetch") and not uses(tab, :apricot)
}
