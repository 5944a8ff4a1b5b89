import test_tabs { BrowserTab, css, open_tab }
import ./expressions { Expression }
import ./face { Mouth }
import ./measuring { largest_step }
import ./puzzles { flickers, stays_on_course }
import ./reading { strip_codes, strip_faces }
import ./samples { between }
import ./shot { Shot }
import ./working { open_example, open_shot, require_mouth, sequences }

with test_tabs

const marked = "Goes out of its way"
const offer_lead = "This is the lowest limit that keeps the shot on course:"

// How many sequences are shown, and how many of them are marked.
fn counts(tab: BrowserTab) -> (Int, Int) {
  (tab.count(css(".choice")), tab.count(css(".choice .badge", text: marked)))
}

fn offer(tab: BrowserTab) -> List<Text> { tab.texts(css(".course-offer > *")) }

test "Astonished to Curious goes out of its way at 2.5 mm, and is blocked below that" {
  tab = open_shot(between(:astonished, :curious, 16, 40))
  for (limit, expected) in [(80, (3, 0)), (40, (3, 0)), (30, (3, 0)), (25, (3, 3)), (20, (0, 0))] {
    tab.type("Largest step", "{limit}")
    expect counts(tab) == expected
  }

  expect tab.count(css(".is-blocking")) == 1
}

test "Glum to Worried goes out of its way at 3.0 mm, and not at 4.0" {
  tab = open_shot(between(:glum, :worried, 12, 30))
  expect counts(tab) == (3, 3)
  tab.type("Largest step", "40")
  expect counts(tab) == (3, 0)
}

test "lips that widen for a required mouth aren't going out of their way" {
  tab = open_shot(between(:astonished, :curious, 16, 40))
  require_mouth(tab, 8, "EE")
  expect counts(tab) == (2, 0)
}

test "a shot that its required mouth leaves on course has no mark, and no offer" {
  (plain, frame, mouth) = each(
    (between(:worried, :glum, 16, 40), 1, Mouth.ff),
    (between(:worried, :glum, 16, 40), 0, Mouth.ff),
    (between(:furious, :curious, 13, 60), 1, Mouth.oh),
  )
  tab = open_shot(Shot { ..plain, mouths: Map.of_pairs([(frame, mouth)]) })
  expect counts(tab) == (3, 0) and offer(tab).is_empty()
}

test "a marked shot is offered the lowest limit that's on course, which changes nothing else" {
  tab = open_shot(between(:worried, :glum, 16, 25))
  require_mouth(tab, 2, "FF")
  expect counts(tab) == (1, 1) and offer(tab) == [offer_lead, "Allow steps of 3.5 mm"]
  tab.type("Largest step", "30")
  expect counts(tab) == (3, 3) and offer(tab) == [offer_lead, "Allow steps of 3.5 mm"]
  tab.type("Largest step", "25")
  for box in [9, 11] { tab.click("Box {box} fetched") }
  (shot, errand) = (tab.stored(:unsent, "shot") else "", tab.stored(:unsent, "errand"))
  tab.click("Allow steps of 3.5 mm")
  expect counts(tab) == (3, 0) and offer(tab).is_empty()
  expect tab.stored(:unsent, "shot") == shot.replace(`"step_limit":25`, `"step_limit":35`)
  expect tab.stored(:unsent, "errand") == errand and tab.is_checked("Box 11 fetched")
  expect tab.has_text("Mouth on frame 2", "FF") and strip_faces(tab)[1].pose.mouth() == :ff

  // Ticks are kept by face, and she now needs two more from this box.
  expect not tab.is_checked("Box 9 fetched")
}

test "an AH that takes Curious to Sulky out of its way is still on its frame, and is marked" {
  tab = open_shot(between(:curious, :sulky, 16, 40))
  require_mouth(tab, 4, "AH")
  expect counts(tab) == (3, 3) and strip_faces(tab)[3].pose.mouth() == :ah
  expect offer(tab) == [offer_lead, "Allow steps of 4.5 mm"]
}

test "a marked shot that no limit would bring on course says so" {
  tab = open_shot(between(:sly, :pleased, 5, 60))
  require_mouth(tab, 2, "EH")
  expect counts(tab) == (3, 3)
  expect offer(tab) == ["No larger step would keep this shot on course."]
}

test "the printed list and the copied one say that Astonished to Curious goes out of its way" {
  tab = open_shot(between(:astonished, :curious, 16, 25))
  tab.click("Copy")
  tab.set_printing(true)
  expect (tab.has_text(css("body"), marked), (tab.copied() else "").contains(marked))
    == (true, true)
}

test "wherever a sequence is given, it's marked just when it's off course" {
  set_time_limit(120s)
  (start, end, frames) =
    each((Expression.astonished, Expression.curious, 16), (Expression.glum, Expression.worried, 12))
  shot = between(start, end, frames, each(25, 30, 40))
  tab = open_shot(shot)
  expect tab.count(css(".choice")) > 0
  for at in 1..=tab.count(css(".choice")) {
    card = css(".choice:nth-of-type({at})")
    tab.click(card)
    tab.click("Copy")
    ids = strip_faces(tab).map(face => face.id)
    var given = tab.texts(card) + tab.texts(css(".fetch-list")) + [tab.copied() else ""]
    tab.set_printing(true)
    given.append(tab.texts(css("body")))
    tab.set_printing(false)
    is_off_course = not stays_on_course(library.faces, shot, ids)
    expect given.map(text => text.contains(marked)) == List.filled(4, is_off_course)
  }
}

test "a saved limit between two notches can't make loosening change a sequence that's on course" {
  tab = open_shot(between(:calm, :glum, 12, 30))
  saved = tab.stored(:unsent, "shot") else ""
  tab.store(:unsent, "shot", saved.replace(`"step_limit":30`, `"step_limit":28`))
  first = strip_faces(tab)
  expect counts(tab).1 == 0
  tab.type("Largest step", "50")
  expect strip_faces(tab) == first
}

test "Wailing to Furious and Astonished to Wailing don't flicker, and cost no notch" {
  (shot, notch) =
    each((between(:wailing, :furious, 8, 40), 40), (between(:astonished, :wailing, 9, 40), 35))
  tab = open_shot(shot)
  found = sequences(tab)
  expect counts(tab).1 == 0 and largest_step(found[0], 1, shot.frames) <= notch
  for faces in found {
    expect not flickers(library.faces, shot, faces.map(face => face.id))
  }
}

test "Calm to Calm holds its face, and leaves it only for a mouth that it lacks" {
  tab = open_shot(between(:calm, :calm, 9, 40))
  expect counts(tab) == (1, 0) and strip_codes(tab) == List<Text>.filled(9, "30-02")
  require_mouth(tab, 5, "OO")
  for faces in sequences(tab) { expect faces[4].pose.mouth() == :oo and faces[8] == faces[0] }
}

test "The tantrum has a sequence in each style, and the first is the evenest" {
  tab = open_tab("/")
  open_example(tab, "The tantrum")
  expect tab.texts(css(".choice strong"))
    == ["A · All together", "B · Brows first", "C · Mouth first"]
  expect tab.texts(css(".choice:has(.success) strong")) == ["A · All together"]
  expect sequences(tab).map(faces => faces.map(face => library.code(face.id)).join(" ")) == [
    "34-01 34-09 26-09 17-06 18-10 10-14 02-15 02-19 02-24 01-24",
    "34-01 25-01 17-02 18-06 10-10 10-14 01-15 01-19 01-23 01-24",
    "34-01 33-05 33-10 33-15 25-19 17-19 17-23 17-24 09-24 01-24",
  ]
}
