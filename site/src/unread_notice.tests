import test_tabs { BrowserTab, TabStorageArea, css, open_tab, role }
import ./reading { ends, strip_codes, strip_faces }

with test_tabs

// Face 198 is 09-07. The opening shot uses it, and Rose paint too, unless they're marked.
const damaged =
  `{"out":[[5000,"kitchen"],[198,"harbour"]],"mismatches":[{"first":"rose","second":"peach"}]}`

fn unread(tab: BrowserTab) -> List<Text> { tab.texts(css(".unread code")) }
fn shows_faces(tab: BrowserTab) -> Bool { tab.count(css(".choice, .strip, .fetch-list")) > 0 }

// The area :local is where earlier versions of the page saved.
fn open_with(key: Str, saved: Str, area: TabStorageArea = :unsent) -> BrowserTab {
  tab = open_tab("/")
  expect tab.count(css(".unread")) == 0 and shows_faces(tab)
  tab.store(area, key, saved)
  tab.reload()
  tab
}

test "one bad entry is reported, and the other marks still keep faces out of every sequence" {
  tab = open_tab("/")
  expect strip_codes(tab).has("09-07") and strip_faces(tab).any(face => face.batch == :rose)
  tab.store(:unsent, "stock", damaged)
  expect unread(tab) == [`[5000,"kitchen"]`] and not shows_faces(tab)
  tab.click("I've checked the marks")
  tab.reload()
  expect tab.count(css(".unread")) == 0 and tab.count(css(".choice")) == 3
  for at in 1..=3 {
    tab.click(css(".choice:nth-of-type({at})"))
    expect strip_codes(tab).size == 10 and not strip_codes(tab).has("09-07")
    expect strip_faces(tab).all(face => face.batch != :rose)
  }
}

test "the notice outlasts other changes to the marks, and a reload" {
  tab = open_with("stock", damaged, area: each(:unsent, :local))
  tab.click(role(:tab, "Paint"))
  tab.click("Peach and Ivory are mismatched")
  tab.reload()
  expect unread(tab) == [`[5000,"kitchen"]`] and not shows_faces(tab)
  tab.click(role(:tab, "Paint"))
  expect tab.texts(css(".is-mismatched b")) == ["Peach", "Rose", "Peach", "Ivory"]
}

test "marks that can't be read at all give no sequence until they've been checked" {
  tab = open_with("stock", `{"out":[[198,"harb`)
  expect unread(tab) == [`{"out":[[198,"harb`] and not shows_faces(tab)
  tab.click("I've checked the marks")
  expect strip_codes(tab).size == 10
}

test "a face on a set that can't be read is still out, but no face can be sent there" {
  tab = open_with("stock", `{"out":[[194,"attic"]],"mismatches":[]}`)
  tab.click("I've checked the marks")
  expect tab.is_visible("The starting face, Glum, is out on the Unknown set.")
  tab.click(css(".changes button:first-of-type"))
  tab.click("08-24 isn't there")
  expect tab.texts(role(:menuitem))
    == ["Harbour", "Kitchen", "Lighthouse"].map(name => "It's out on the {name} set")
}

test "a shot that can't be read is reported, until the shot is next changed" {
  saved = `{"start":1,"end":2,"frames":5,"step_limit":40,"mouths":[[2,"zz"]]}`
  tab = open_with("shot", saved, area: each(:unsent, :local))
  expect tab.has_text(css(".unread"), "Your saved shot couldn't be read")
  expect ends(tab) == ["Glum", "Overjoyed"]
  tab.type("Frames", "12")
  expect tab.count(css(".unread")) == 0
}
