import test_tabs { css, open_tab, role }
import ./measuring { in_mm, sizes_between }
import ./outline
import ./reading { ends, is_safe_from_a_crash, mouths, strip_codes, strip_faces }
import ./working { open_example, pick_key_face, require_mouth }

with test_tabs

test "the page opens on a finished sequence, with each step's size" {
  tab = open_tab("/")
  codes = strip_codes(tab)
  expect ends(tab) == ["Glum", "Overjoyed"]
  expect codes.size == 10 and codes[0] == "09-03" and codes[9] == "08-24"
  expect tab.texts(css(".strip .shape"))
    == strip_faces(tab).map(face => "{face.pose.mouth().label}")
  expect tab.texts(css(".strip .size")) == sizes_between(strip_faces(tab)).map(size => in_mm(size))
}

test "the README's example runs as shown" {
  tab = open_tab("/")
  tab.click("Starting face: Glum")
  pick_key_face(tab, "Worried")
  tab.click("Ending face: Overjoyed")
  pick_key_face(tab, "Grinning")
  tab.type("Frames", "8")
  expect mouths(tab) == ["5: EH"] and tab.count(css(".choice")) == 3
  expect tab.texts(css(".choice:first-of-type[aria-pressed=true] :is(strong, .range)"))
    == ["A · Brows first", "Steps of 1.7 to 3.0 mm"]
  tab.click("Copy")
  expect (tab.copied() else "").lines() == [
    "Wren, Worried to Grinning, 8 frames",
    "Box 11, shelf 2: slot 6 (frame 1); slot 7 (frame 2)",
    "Box 19, shelf 3: slot 11 (frame 3)",
    "Box 20, shelf 3: slot 11 (frame 4)",
    "Box 21, shelf 3: slot 11 (frame 5)",
    "Box 22, shelf 3: slot 11 (frame 6)",
    "Box 24, shelf 3: slot 11 (frame 7)",
    "Box 32, shelf 4: slot 12 (frame 8)",
  ]
}

test "the sequence has just the frames that are asked for" {
  tab = open_tab("/")
  for frames in [8, 13, 16, 36] {
    tab.type("Frames", "{frames}")
    expect strip_codes(tab).size == frames and strip_codes(tab).last() == "08-24"
  }
}

test "no step is larger than the limit" {
  tab = open_tab("/")
  tab.type("Frames", "15")
  tab.click(css(".choice:nth-of-type(2)"))
  expect sizes_between(strip_faces(tab)).any(size => size > 30)
  tab.type("Largest step", "30")
  expect tab.count(css(".choice")) == 2
  for at in 1..=2 {
    tab.click(css(".choice:nth-of-type({at})"))
    expect strip_codes(tab).size == 15 and sizes_between(strip_faces(tab)).all(size => size <= 30)
  }
}

test "a required mouth goes on its frame, until the frame is freed" {
  tab = open_tab("/")
  open_example(tab, "Hatching a plan")
  free = strip_codes(tab)
  expect strip_faces(tab)[3].pose.mouth() != :oo
  require_mouth(tab, 4, "OO")
  expect strip_faces(tab)[3].pose.mouth() == :oo
  expect tab.texts(css(".is-required")) == ["OO"]
  require_mouth(tab, 4, "Any mouth")
  expect strip_codes(tab) == free and tab.count(css(".is-required")) == 0
}

test "reversing the shot takes its mouth along" {
  tab = open_tab("/")
  tab.click("Reverse the shot")
  expect ends(tab) == ["Overjoyed", "Glum"]
  expect tab.has_text("Mouth on frame 6", "EH") and strip_faces(tab)[5].pose.mouth() == :eh
}

test "the shot is still there after a reload, and a damaged one gives way to the first example" {
  tab = open_tab("/")
  open_example(tab, "“Wow!”")
  before = strip_codes(tab)
  tab.reload()
  expect strip_codes(tab) == before and before.size == 11
  tab.store(:unsent, "shot", `{"start":5000,"end":1,"frames":5,"step_limit":40}`)
  tab.reload()
  expect ends(tab) == ["Glum", "Overjoyed"]
}

test "each choice gives the figures of the sequence that it puts on the strip" {
  tab = open_tab("/")
  tab.click("Show frame 4")
  var seen = Set<List<Text>>(), spreads = List<Int>()
  for at in 0..3 {
    choice = ".choice:nth-of-type({at + 1})"
    tab.click(css(choice))
    faces = strip_faces(tab)
    sizes = sizes_between(faces).sorted()
    boxes = Set.of(faces.map(face => face.id / 24)).size
    expect tab.texts(css("{choice} .range"))
      == ["Steps of {in_mm(sizes[0])} to {in_mm(sizes[8])} mm"]
    expect tab.texts(css("{choice} .boxes")) == ["{boxes} boxes to fetch"]
    expect tab.attribute(css("{choice} .mouth"), "d") == outline.mouth(faces[3].pose)
    seen.add(strip_codes(tab))
    spreads.push(sizes[8] - sizes[0])
  }

  evenest = spreads.find_min_by(spread => spread) else 0
  expect seen.size == 3 and tab.count(css(".choice .badge")) == 1
  expect tab.texts(css(".choice:nth-of-type({evenest + 1}) .badge")) == ["Evenest"]
}

test "holds are labelled and counted" {
  tab = open_tab("/")
  expect tab.count(css(".holds")) == 0
  open_example(tab, "Too quick to work")
  tab.type("Frames", "16")
  holds = sizes_between(strip_faces(tab)).count(size => size == 0)
  expect holds > 1 and tab.count(css(".strip .size", text: "hold")) == holds
  expect tab.texts(css(".choice[aria-pressed=true] .holds")) == ["{holds} frames hold a face"]
}

test "the shot can still be changed when the browser has no room to save it" {
  tab = open_tab("/")
  tab.set_storage_full(true)
  tab.type("Frames", "12")
  require_mouth(tab, 7, "OH")
  expect strip_codes(tab).size == 12 and strip_faces(tab)[6].pose.mouth() == :oh
}

test "every screen fits a phone" {
  tab = open_tab("/")
  tab.resize(360, 740)
  tab.type("Frames", "36")
  for screen in ["Library", "Paint", "Finder"] {
    tab.click(role(:tab, screen))
    expect not tab.overflows_horizontally(css("html"))
  }

  tab.click("Starting face: Glum")
  expect not tab.overflows_horizontally(role(:dialog))
}

test "clicking and typing at random breaks nothing" {
  set_time_limit(120s)
  tab = open_tab("/")
  tab.set_frame_rate(4)
  tab.run_random_steps(80)
  expect tab.is_visible("In-Between Face Finder")
  expect is_safe_from_a_crash(tab)
}

test "every tooltip is on a button, where the keyboard can bring it up" {
  tab = open_tab("/")
  tab.type("Frames", each("3", "16"))
  expect tab.count(css("button[data-tip]")) > 0
  for screen in ["Library", "Paint", "Finder"] {
    tab.click(role(:tab, screen))
    expect tab.count(css("main :is([data-tip], [title]):not(button)")) == 0
  }
}
