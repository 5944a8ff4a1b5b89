import test_tabs { BrowserTab, css, open_tab, wait }
import ./outline
import ./reading {
  ends, face_coded, in_mm, open_example, require_mouth, sizes_between, strip_codes, strip_faces,
}

with test_tabs

test "the page opens on a finished sequence, with each step's size" {
  tab = open_tab("/")
  codes = strip_codes(tab)
  expect ends(tab) == ["Glum", "Overjoyed"]
  expect codes.size == 10 and codes[0] == "09-03" and codes[9] == "08-24"
  expect tab.texts(css(".strip .shape"))
    == strip_faces(tab).map(face => "{face.pose.mouth().label}")
  expect tab.texts(css(".strip .size")) == sizes_between(strip_faces(tab)).map(size => in_mm(size))
}

test "the sequence has just the frames that are asked for" {
  tab = open_tab("/")
  for frames in [8, 13, 16] {
    tab.type("Frames", "{frames}")
    expect strip_codes(tab).size == frames and strip_codes(tab).last() == "08-24"
  }
}

test "no step is larger than the limit" {
  tab = open_tab("/")
  tab.type("Frames", "14")
  expect sizes_between(strip_faces(tab)).any(size => size > 30)
  tab.type("Largest step", "30")
  expect strip_codes(tab).size == 14 and sizes_between(strip_faces(tab)).all(size => size <= 30)
}

test "a required mouth goes on its frame, until the frame is freed" {
  tab = open_tab("/")
  open_example(tab, "Hatching a plan")
  free = strip_codes(tab)
  expect strip_faces(tab)[3].pose.mouth() != :oo
  require_mouth(tab, 4, "OO")
  expect strip_faces(tab)[3].pose.mouth() == :oo
  expect tab.texts(css(".is-required")) == ["OO"]
  require_mouth(tab, 4, "Any mouth")
  expect strip_codes(tab) == free and tab.count(css(".is-required")) == 0
}

test "reversing the shot takes its mouth along" {
  tab = open_tab("/")
  tab.click("Reverse the shot")
  expect ends(tab) == ["Overjoyed", "Glum"]
  expect tab.has_text("Mouth on frame 6", "EH") and strip_faces(tab)[5].pose.mouth() == :eh
}

test "the shot is still there after a reload, and a damaged one gives way to the first example" {
  tab = open_tab("/")
  open_example(tab, "“Wow!”")
  before = strip_codes(tab)
  tab.reload()
  expect strip_codes(tab) == before and before.size == 11
  tab.store(:local, "shot", `{"start":5000,"end":1,"frames":5,"step_limit":40}`)
  tab.reload()
  expect ends(tab) == ["Glum", "Overjoyed"]
}

fn frame_showing(tab: BrowserTab) -> Int { tab.texts(css(".counter b"))[0].to_int() else 0 }

// The frames that the preview shows over some time, without repeats in a row.
fn watch(tab: BrowserTab, time: Duration) -> List<Int> {
  var seen = [frame_showing(tab)].list()
  for _ in 0..time.ms() / 20 {
    wait(20ms)
    seen.push(frame_showing(tab))
  }

  seen.dedup()
  seen
}

test "the loop plays there and back, or only forward, at the chosen speed" {
  tab = open_tab("/")
  expect watch(tab, 2200ms) == [1, 2, 3, 4, 5, 6, 7, 8, 9, 10, 9, 8, 7, 6, 5, 4, 3, 2, 1]
  tab.click("Play there and back")
  tab.click("24 fps")
  tab.click("Show frame 7")
  tab.click("Play")
  expect watch(tab, 420ms) == [7, 8, 9, 10, 1]
}

test "a paused preview stays put, and steps by the buttons and the keys" {
  tab = open_tab("/")
  tab.click("Pause")
  expect watch(tab, 1s) == [1]
  tab.click("Previous frame")
  expect frame_showing(tab) == 10
  tab.press(",")
  tab.press(",")
  tab.press(".")
  expect watch(tab, 1s) == [9]
  tab.press("p")
  expect watch(tab, 100ms) == [9, 10]
}

test "the preview draws and measures the face on the frame that's picked" {
  tab = open_tab("/")
  tab.click("Show frame 10")
  pose = face_coded("08-24").pose
  lengths = [pose.jaw, pose.lip_width, pose.lip_curl, pose.brow_lift, pose.brow_tilt]
  expect tab.texts(css(".measurements dd"))
    == ["08-24"] + lengths.map(length => "{in_mm(length)} mm")
  expect tab.attribute(css(".figure .mouth"), "d") == outline.mouth(pose)
  tab.click("Onion skin")
  expect tab.attribute(css(".onion-skin .mouth"), "d") == outline.mouth(strip_faces(tab)[8].pose)
}

test "shortening a shot that's paused on its last frame leaves a frame that exists" {
  tab = open_tab("/")
  tab.type("Frames", "16")
  tab.click("Show frame 16")
  tab.type("Frames", "8")
  expect tab.texts(css(".measurements dd"))[0] == strip_codes(tab)[frame_showing(tab) - 1]
}

test "each choice gives the figures of the sequence that it puts on the strip" {
  tab = open_tab("/")
  tab.click("Show frame 4")
  var seen = Set<List<Text>>(), spreads = List<Int>()
  for at in 0..3 {
    choice = ".choice:nth-of-type({at + 1})"
    tab.click(css(choice))
    faces = strip_faces(tab)
    sizes = sizes_between(faces).sorted()
    boxes = Set.of(faces.map(face => face.id / 24)).size
    expect tab.texts(css("{choice} .range"))
      == ["Steps of {in_mm(sizes[0])} to {in_mm(sizes[8])} mm"]
    expect tab.texts(css("{choice} .boxes")) == ["{boxes} boxes to fetch"]
    expect tab.attribute(css("{choice} .mouth"), "d") == outline.mouth(faces[3].pose)
    seen.add(strip_codes(tab))
    spreads.push(sizes[8] - sizes[0])
  }

  evenest = spreads.find_min_by(spread => spread) else 0
  expect seen.size == 3 and tab.count(css(".choice .badge")) == 1
  expect tab.texts(css(".choice:nth-of-type({evenest + 1}) .badge")) == ["Evenest"]
}

test "holds are labelled and counted" {
  tab = open_tab("/")
  expect tab.count(css(".holds")) == 0
  open_example(tab, "Too quick to work")
  tab.type("Frames", "16")
  holds = sizes_between(strip_faces(tab)).count(size => size == 0)
  expect holds > 1 and tab.count(css(".strip .size", text: "hold")) == holds
  expect tab.texts(css(".choice[aria-pressed=true] .holds")) == ["{holds} frames hold a face"]
}
