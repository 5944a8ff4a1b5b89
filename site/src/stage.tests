import test_tabs { BrowserTab, css, open_tab, wait }
import ./measuring { in_mm }
import ./outline
import ./reading { strip_codes, strip_faces }
import ./samples { face_coded }

with test_tabs

fn frame_showing(tab: BrowserTab) -> Int { tab.texts(css(".counter b"))[0].to_int() else 0 }

// The frames that the preview shows over some time, without repeats in a row.
fn watch(tab: BrowserTab, time: Duration) -> List<Int> {
  var seen = [frame_showing(tab)].list()
  for _ in 0..time.ms() / 20 {
    wait(20ms)
    seen.push(frame_showing(tab))
  }

  seen.dedup()
  seen
}

test "the loop plays there and back, or only forward, at the chosen speed" {
  tab = open_tab("/")
  expect watch(tab, 2200ms) == [1, 2, 3, 4, 5, 6, 7, 8, 9, 10, 9, 8, 7, 6, 5, 4, 3, 2, 1]
  tab.click("Play there and back")
  tab.click("24 fps")
  tab.click("Show frame 7")
  tab.click("Play")
  expect watch(tab, 420ms) == [7, 8, 9, 10, 1]
}

test "a paused preview stays put, and steps by the buttons and the keys" {
  tab = open_tab("/")
  tab.click("Pause")
  expect watch(tab, 1s) == [1]
  tab.click("Previous frame")
  expect frame_showing(tab) == 10
  tab.press(",")
  tab.press(",")
  tab.press(".")
  expect watch(tab, 1s) == [9]
  tab.press("p")
  expect watch(tab, 100ms) == [9, 10]
}

test "the preview draws and measures the face on the frame that's picked" {
  tab = open_tab("/")
  tab.click("Show frame 10")
  pose = face_coded("08-24").pose
  lengths = [pose.jaw, pose.lip_width, pose.lip_curl, pose.brow_lift, pose.brow_tilt]
  expect tab.texts(css(".measurements dd"))
    == ["08-24"] + lengths.map(length => "{in_mm(length)} mm")
  expect tab.attribute(css(".figure .mouth"), "d") == outline.mouth(pose)
  tab.click("Onion skin")
  expect tab.attribute(css(".onion-skin .mouth"), "d") == outline.mouth(strip_faces(tab)[8].pose)
}

test "shortening a shot that's paused on its last frame leaves a frame that exists" {
  tab = open_tab("/")
  tab.type("Frames", "16")
  tab.click("Show frame 16")
  tab.type("Frames", "8")
  expect tab.texts(css(".measurements dd"))[0] == strip_codes(tab)[frame_showing(tab) - 1]
}

test "the keys leave the preview alone while another screen is showing" {
  tab = open_tab("/")
  tab.click("Show frame 3")
  tab.click("Paint")
  tab.press(".")
  tab.click("Finder")
  expect frame_showing(tab) == 3
}
