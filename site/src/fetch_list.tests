import test_tabs { BrowserTab, css, open_tab }
import ./examples
import ./reading { strip_codes, strip_faces }
import ./samples { face_coded }
import ./working { open_example, send_to_the_kitchen }

with test_tabs

fn progress(tab: BrowserTab) -> Text { tab.texts(css(".progress")).join("") }

test "the list, the wall and the trays all show the faces on the strip" {
  tab = open_tab("/")
  expect strip_codes(tab).join(" ") == "09-03 09-07 10-07 11-11 12-11 12-15 13-15 06-20 06-23 08-24"
  expect tab.texts(css(".lid b"))
    == ["Box 6", "Box 8", "Box 9", "Box 10", "Box 11", "Box 12", "Box 13"]
  expect tab.texts(css(".lid small")) == ["Shelf 1", "Shelf 1"] + List<Text>.filled(5, "Shelf 2")
  expect tab.texts(css(".wall .wanted")) == ["6", "8", "9", "10", "11", "12", "13"]
  expect tab.texts(css(".pick b"))
    == [20, 23, 24, 3, 7, 7, 11, 11, 15, 15].map(slot => "Slot {slot}")
  expect tab.texts(css(".pick small")).map(text => text.cut_last(' ').1?.to_int() else 0)
    == [8, 9, 10, 1, 2, 3, 4, 5, 6, 7]
  expect tab.count(css(".tray .wanted")) == 10
  expect tab.count(css(".box:first-child .tray .wanted:is(:nth-child(20), :nth-child(23))")) == 2
}

test "the copied list is for the sequence that's chosen" {
  tab = open_tab("/")
  tab.click(css(".choice strong", text: "C · All together"))
  tab.click("Copy")
  ids = strip_faces(tab).map(face => face.id)
  expect tab.copied() == fetching.as_text(
    Sequence { style: :mouth_first, ids, off_course: [] },
    examples.Example.good_news.shot(),
  )
  expect tab.is_visible("The list is copied.")
}

test "ticks and the chosen sequence outlast a reload, but ticks don't carry over to another shot" {
  tab = open_tab("/")
  tab.click(css(".choice strong", text: "B · Brows first"))
  tab.click("Box 9 fetched")
  tab.click("Box 8 fetched")
  tab.click("Box 8 fetched")
  tab.reload()
  expect progress(tab) == "1 of 8 fetched" and tab.texts(css(".wall .ticked")) == ["9"]
  expect tab.is_checked("Box 9 fetched") and not tab.is_checked("Box 8 fetched")
  open_example(tab, "“Wow!”")
  open_example(tab, "Good news at last")
  expect progress(tab) == "0 of 8 fetched"
}

test "a box loses its tick when another face is needed from it" {
  tab = open_tab("/")
  tab.click("Box 8 fetched")
  tab.click("Box 9 fetched")
  tab.click(css(".choice strong", text: "C · All together"))
  expect strip_codes(tab).filter(code => code.starts_with("08")).size == 2
  expect not tab.is_checked("Box 8 fetched") and tab.is_checked("Box 9 fetched")
}

test "a face that isn't in its slot leaves every sequence, until that's undone" {
  tab = open_tab("/")
  before = strip_codes(tab)
  send_to_the_kitchen(tab, "09-07")
  expect tab.is_visible("Face 09-07 is out on the Kitchen set.")
  for label in tab.texts(css(".choice strong")).reversed() {
    tab.click(css(".choice strong", text: label))
    expect strip_codes(tab).size == 10 and not strip_codes(tab).has("09-07")
  }

  tab.click("Undo")
  expect strip_codes(tab) == before
}

test "a blocked shot has nothing to fetch" {
  tab = open_tab("/")
  expect tab.is_visible("Boxes to fetch")
  send_to_the_kitchen(tab, "08-24")
  expect not tab.is_visible("Boxes to fetch") and tab.is_visible("Blocked at frame 10")
}

test "two tabs that mark faces at the same time both count, and one's Undo spares the other's" {
  (first, second) = (open_tab("/"), open_tab("/"))
  send_to_the_kitchen(first, "12-15")
  send_to_the_kitchen(second, "09-03")
  first.click("Undo")
  expect first.is_visible("Blocked at frame 1")
  second.click("Undo")
  expect strip_codes(first).has("12-15") and strip_codes(second) == strip_codes(first)
}

test "the list says which sequence it's for, and each face's paint" {
  tab = open_tab("/")
  tab.click(css(".choice strong", text: "B · Brows first"))
  expect tab.texts(css(".shot-name"))
    == ["Glum to Overjoyed in 10 frames, sequence B · Brows first"]
  for frame, face in strip_faces(tab) {
    expect tab.texts(css(".pick small")).has("{face.batch.label} · frame {frame + 1}")
  }
}

test "a face that's held is listed once, with all of its frames" {
  tab = open_tab("/")
  tab.type("Frames", "16")
  codes = strip_codes(tab)
  expected = Set.of(codes).keys().sorted().map(code => {
    frames = List.filled_by(16, at => at + 1).filter(frame => codes[frame - 1] == code)
    noun = if frames.size > 1 { "frames" } else { "frame" }
    "{face_coded(code).batch.label} · {noun} {frames.map(frame => "{frame}").join(", ")}"
  })

  expect expected.size < 16 and tab.texts(css(".pick small")) == expected
}

test "the ticks stay when a missing end is replaced by its lookalike" {
  tab = open_tab("/")
  tab.click("Box 9 fetched")
  send_to_the_kitchen(tab, "08-24")
  tab.click("End on a lookalike, 08-23")
  expect strip_codes(tab)[..2] == ["09-03", "09-07"] and tab.is_checked("Box 9 fetched")
}

test "the ticks stay when the shot is reversed and reversed again" {
  tab = open_tab("/")
  tab.click("Box 9 fetched")
  tab.click("Reverse the shot")
  tab.click("Reverse the shot")
  expect tab.is_checked("Box 9 fetched")
}
