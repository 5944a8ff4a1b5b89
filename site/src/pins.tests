// Whole shots with pins, read back from the page. Frames count from 1, as they do there, and
// lengths are in tenths of a millimetre.
import test_tabs { BrowserTab, css, open_tab }
import ./expressions { Expression }
import ./face
import ./library { FaceId }
import ./measuring { largest_step }
import ./puzzles { span_is_on_course }
import ./reading { marks, offered, pins, reason, strip_codes }
import ./samples { between, face_coded }
import ./shot { Frame, Shot }
import ./working {
  from_pin_menu, open_astonishing_news, open_shot, require_mouth, retime, send_to_the_kitchen,
  sequences,
}

with test_tabs

test "Glum to Overjoyed by way of Astonished is one shot, with one paint rule and one list" {
  tab = open_astonishing_news()
  found = sequences(tab)
  expect marks(tab).is_empty() and largest_step(found[0], 1, 20) <= 35
  for faces in found {
    paints = faces.map(face => face.batch)
    expect library.code(faces[10].id) == "05-21"
    expect not paints.has(:ivory) and not (paints.has(:rose) and paints.has(:honey))
    expect faces[..11].all(face => face.pose.lip_curl <= 17)
  }

  listed = tab.texts(css(".pick small"))
    .flat_map(text => text.replace(",", "").words().list().filter_map(word => word.to_int()))
  expect listed.sorted() == List.filled_by(20, frame => frame + 1)
  tab.reload()
  expect pins(tab) == ["11: Astonished"]
  tab.click("Reverse the shot")
  expect pins(tab) == ["10: Astonished"] and strip_codes(tab)[9] == "05-21"
}

test "a hurried stretch takes large steps, and the rest of the shot doesn't" {
  tab = open_shot(between(:calm, :worried, 20, 80), [(4, :astonished)])
  expect marks(tab).is_empty()
  for at, faces in sequences(tab) {
    room = if at == 0 { 0 } else { 5 }
    expect largest_step(faces, 1, 4) <= 55 + room and largest_step(faces, 4, 20) <= 30 + room
  }
}

test "a blocking step can lead into a pin, which more frames wouldn't help" {
  tab = open_shot(between(:calm, :worried, 20, 40), [(4, :astonished)])
  expect reason(tab) == [
    "Blocked between frames 3 and 4",
    "By frame 3, the closest that Wren can get is still 7.4 mm from the pinned face, Astonished. Your largest step is 4.0 mm.",
  ]
  expect offered(tab) == ["Allow steps of 5.5 mm", "Move the pin to frame 6", "Unpin frame 4"]
  (offer, left) = each((0, "4: Astonished"), (1, "6: Astonished"), (2, ""))
  tab.click(offered(tab)[offer])
  expect reason(tab).is_empty() and pins(tab).join("") == left
}

test "one stretch goes out of its way, and doesn't take the other with it" {
  shot = between(:curious, :calm, 26, 40)
  tab = open_shot(shot, [(16, :sulky)])
  require_mouth(tab, 4, "AH")
  (found, mark) = (sequences(tab), "Goes out of its way in frames 1 to 16")
  expect marks(tab) == List<Text>.filled(found.size, mark) and largest_step(found[0], 16, 26) <= 25
  for faces in found {
    expect span_is_on_course(library.faces, shot, faces.map(face => face.id), (15, 25))
    expect faces[15..].all(face => face.pose.jaw <= 10)
  }

  tab.click("Copy")
  expect tab.texts(css(".fetch-list .warning")) == [mark]
    and (tab.copied() else "").lines().has(mark)
  expect tab.texts(css(".course-offer button")) == ["Allow steps of 4.5 mm"]
  tab.click("Allow steps of 4.5 mm")
  expect tab.count(css(".choice")) > 0 and marks(tab).is_empty()
}

test "a mark that names two stretches fits on its card and on the list" {
  set_time_limit(120s)
  tab = open_shot(between(:curious, :sulky, 36, 40), [(14, :sulky), (21, :curious)])
  for frame in [4, 24] { require_mouth(tab, frame, "AH") }
  expect marks(tab)[0] == "Goes out of its way in frames 1 to 14 and 21 to 36"
  for width in [320, 760, 1400] {
    tab.resize(width, 900)
    expect not tab.overflows_horizontally(css(".choice:first-of-type"))
    expect not tab.overflows_horizontally(css(".fetch-list"))
  }
}

test "a pin that's mismatched with an end is offered a lookalike" {
  rose = Map<Frame, FaceId>.of_pairs([(4, face_coded("11-11").id)])
  tab = open_shot(Shot { ..between(:glum, :pleased, 16, 40), pins: rose })
  expect reason(tab) == [
    "Blocked at frame 5",
    "The pinned face, 11-11, is in Rose paint and the ending face, Pleased, is in Honey, which are marked as mismatched.",
  ]
  expect offered(tab) == ["Pin a lookalike, 19-11", "Unpin frame 5"]
  tab.click("Pin a lookalike, 19-11")
  expect pins(tab) == ["5: 19-11"] and reason(tab).is_empty()
}

test "a pin that's mismatched with an earlier one names it" {
  mixed =
    Map<Frame, FaceId>.of_pairs([(4, face_coded("11-11").id), (12, Expression.pleased.face())])
  tab = open_shot(Shot { ..between(:glum, :calm, 20, 40), pins: mixed })
  expect reason(tab) == [
    "Blocked at frame 13",
    "The pinned face, Pleased, is in Honey paint and the face pinned on frame 5, 11-11, is in Rose, which are marked as mismatched.",
  ]
}

test "the frames that she has shot stay as they are when a later face goes missing" {
  tab = open_tab("/")
  from_pin_menu(tab, 5, "Pin all that are shown up to here")
  expect pins(tab) == ["2: 09-07", "3: 10-07", "4: 11-11", "5: 12-11"]
  expect strip_codes(tab)[6] == "13-15"
  send_to_the_kitchen(tab, "13-15")
  for faces in sequences(tab) {
    expect faces[1..5].map(face => library.code(face.id)) == ["09-07", "10-07", "11-11", "12-11"]
  }

  send_to_the_kitchen(tab, "10-07")
  expect reason(tab) == ["Blocked at frame 3", "The pinned face, 10-07, is out on the Kitchen set."]
  expect offered(tab) == ["Pin a lookalike, 11-07", "Unpin frame 3"]
}

test "shortening a shot onto a pin, or past it, blocks the shot and loses nothing" {
  tab = open_astonishing_news()
  before = strip_codes(tab)
  for (frames, why) in [
    (10, "the shot ends on frame 10"),
    (11, "that's the frame of the ending face, Overjoyed"),
  ] {
    tab.type("Frames", "{frames}")
    expect reason(tab) == ["Blocked at frame 11", "Astonished is pinned on frame 11, but {why}."]
    expect offered(tab) == ["Use 15 frames", "Unpin frame 11"]
  }

  tab.type("Frames", "20")
  expect strip_codes(tab) == before
}

test "a pin that lacks the mouth required on its frame blocks the shot" {
  tab = open_astonishing_news()
  require_mouth(tab, 11, "MM")
  expect reason(tab) == [
    "Blocked at frame 11",
    "MM is required here, but the pinned face is Astonished, whose mouth is OH.",
  ]
  expect offered(tab).has("Drop MM from frame 11") and offered(tab).has("Unpin frame 11")
}

const still_blocked = "This is a start, but the shot will still be blocked:"

fn advice_given(tab: BrowserTab) -> List<Text> { tab.texts(css(".changes small")) + offered(tab) }

test "when no offer is enough, the page offers to unpin and says that the shot will still be blocked" {
  tab = open_shot(between(:calm, :worried, 20, 40), [(12, :astonished), (15, :astonished)])
  send_to_the_kitchen(tab, "05-21")
  expect advice_given(tab) == [still_blocked, "Unpin frame 12"]
}

test "the page doesn't say that no one change would do, when retiming would" {
  tab = open_shot(between(:glum, :overjoyed, 4, 40), [(3, :astonished)])
  expect advice_given(tab) == [still_blocked, "Unpin frame 3"]
  retime(tab, 20)
  expect reason(tab).is_empty()
}

test "a mismatched pin is offered for unpinning, when that spares her hold on the blamed one" {
  rose = Map<Frame, FaceId>.of_pairs([(4, face_coded("11-11").id)])
  tab = open_shot(Shot { ..between(:glum, :calm, 24, 40), pins: rose }, [
    (14, :pleased), (18, :pleased),
  ])
  expect reason(tab)[0] == "Blocked at frame 14"
  expect advice_given(tab) == ["This gives you a sequence:", "Unpin frame 5"]
  tab.click("Unpin frame 5")
  expect marks(tab).is_empty()
  for faces in sequences(tab) {
    expect faces[13..18].all(face => face.id == Expression.pleased.face())
  }
}

test "the pin before a blocking step is offered for unpinning, when the one after it won't do" {
  tab = open_shot(between(:calm, :pleased, 20, 40), [(8, :overjoyed), (9, :glum), (10, :glum)])
  expect advice_given(tab) == ["This gives you a sequence:", "Unpin frame 8"]
}

test "a shot of 36 frames passes through four pins, and holds between two that are alike" {
  set_time_limit(120s)
  tab = open_shot(between(:calm, :pleased, 36, 40), [
    (9, :astonished), (13, :astonished), (22, :worried), (28, :calm),
  ])
  require_mouth(tab, 32, "EE")
  found = sequences(tab)
  expect marks(tab).is_empty()
  expect found.all(faces => faces[8..13].all(face => library.code(face.id) == "05-21"))
  expect largest_step(found[0], 1, 22) <= 30 and largest_step(found[0], 22, 36) <= 25
}
