// What the page says of a blocked shot, and the changes that it offers.
import test_tabs { BrowserTab, css, open_tab }
import ./expressions { Expression }
import ./face { Mouth }
import ./library { FaceId }
import ./measuring { in_mm, sizes_between }
import ./outline
import ./reading { ends, marks, offered, pins, reason, strip_codes, strip_faces }
import ./samples { between, face_coded }
import ./shot { Frame, Shot }
import ./stock { opening_stock }
import ./working {
  from_pin_menu, open_astonishing_news, open_example, open_shot, require_mouth, retime,
  send_to_the_kitchen, sequences, set_shot, set_stock,
}

with test_tabs

fn marked_frames(tab: BrowserTab) -> List<Text> { tab.texts(css(".is-blocking .frame-number")) }
fn is_solved(tab: BrowserTab) -> Bool { tab.count(css(".choice")) > 0 and reason(tab).is_empty() }

test "a rushed shot shows the step that's too large, and offers no sequence" {
  tab = open_tab("/")
  open_example(tab, "Too quick to work")
  sizes = sizes_between(strip_faces(tab))
  expect strip_codes(tab) == ["41-19", "33-16", "26-16", "28-12", "24-04"]
  expect sizes[..3].all(size => size <= 40) and sizes[3] == 79
  expect reason(tab) == [
    "Blocked between frames 4 and 5",
    "By frame 4, the closest that Wren can get is still 7.9 mm from the ending face. Your largest step is 4.0 mm.",
  ]
  expect tab.texts(css(".too-large .size")) == ["7.9"] and marked_frames(tab) == ["5"]
  expect tab.count(css(".choice")) == 0 and tab.is_visible("Blocked: not for shooting")
}

test "each change that's offered works, and one notch less doesn't" {
  tab = open_tab("/")
  open_example(tab, "Too quick to work")
  expect offered(tab) == ["Use 7 frames", "Allow steps of 5.5 mm"]
  tab.click("Use 7 frames")
  expect is_solved(tab) and strip_codes(tab).size == 7
  tab.type("Frames", "6")
  expect not is_solved(tab)
  open_example(tab, "Too quick to work")
  tab.click("Allow steps of 5.5 mm")
  expect is_solved(tab) and strip_codes(tab).size == 5
  tab.type("Largest step", "50")
  expect not is_solved(tab)
}

test "the offers go to 16 frames and beyond, the loosest limit and a move of three frames back" {
  late_ah = Map<Frame, Mouth>.of_pairs([(10, Mouth.ah)])
  (shot, offers) = each(
    (between(:overjoyed, :worried, 12, 25), "Use 16 frames; Allow steps of 3.0 mm"),
    (between(:astonished, :glum, 16, 25), "Use 21 frames; Allow steps of 3.0 mm"),
    (between(:wailing, :calm, 4, 40), "Use 8 frames; Allow steps of 8.0 mm"),
    (
      Shot { ..between(:wailing, :sulky, 12, 40), mouths: late_ah },
      "Use 15 frames; Move AH to frame 8; Drop AH from frame 11",
    ),
  )
  tab = open_tab("/")
  set_shot(tab, shot)
  expect not is_solved(tab) and offered(tab).join("; ") == offers
}

test "a mouth that comes too soon is blamed, and can be moved" {
  tab = open_tab("/")
  require_mouth(tab, 2, "AH")
  size = in_mm(sizes_between(strip_faces(tab))[0])
  expect reason(tab)[0] == "Blocked between frames 1 and 2" and marked_frames(tab) == ["2"]
  expect reason(tab)[1].contains("still {size} mm from the nearest usable AH")
  tab.click("Move AH to frame 4")
  expect is_solved(tab) and strip_faces(tab)[3].pose.mouth() == :ah
}

test "shortening the shot never drops a required mouth unasked" {
  tab = open_tab("/")
  require_mouth(tab, 9, "AH")
  tab.type("Frames", "8")
  expect reason(tab)
    == ["Blocked at frame 9", "AH is required on frame 9, but the shot ends on frame 8."]
  expect marked_frames(tab) == ["9"]
  tab.type("Frames", "10")
  expect is_solved(tab) and tab.has_text("Mouth on frame 9", "AH")
  tab.type("Frames", "8")
  tab.click("Drop AH from frame 9")
  expect is_solved(tab) and tab.count(css(".strip li")) == 8
}

test "a mouth that lands on the ending face has to be that face's" {
  tab = open_tab("/")
  tab.type("Frames", "5")
  expect reason(tab)
    == ["Blocked at frame 5", "EH is required here, but the ending face's mouth is AH."]
  require_mouth(tab, 5, "Any mouth")
  expect reason(tab)[0] == "Blocked between frames 4 and 5"
}

test "when another tab sends the starting face out, the sequence goes at once" {
  tab = open_tab("/")
  var stock = opening_stock()
  stock.move([Expression.glum.face()], :kitchen)
  set_stock(tab, stock)
  expect reason(tab)
    == ["Blocked at frame 1", "The starting face, Glum, is out on the Kitchen set."]
  lookalike = offered(tab)[0]
  tab.click(lookalike)
  expect is_solved(tab) and lookalike == "Start on a lookalike, {ends(tab)[0]}"
}

test "a mouth whose faces are all out is named" {
  tab = open_tab("/")
  var stock = opening_stock()
  for face in library.faces {
    if face.pose.mouth() == :eh { stock.move([face.id], :harbour) }
  }

  set_stock(tab, stock)
  expect reason(tab)[0] == "Blocked at frame 5"
    and reason(tab)[1].starts_with("Every EH face is out")
}

test "the panel draws the two faces of the blocking step" {
  tab = open_tab("/")
  open_example(tab, "Too quick to work")
  faces = strip_faces(tab)
  expect tab.attribute(css(".jump > :first-child .mouth"), "d") == outline.mouth(faces[3].pose)
  expect tab.attribute(css(".jump > :last-child .mouth"), "d") == outline.mouth(faces[4].pose)
}

test "the panel only promises a sequence when one change is enough" {
  tab = open_tab("/")
  open_example(tab, "Too quick to work")
  expect tab.is_visible("Any one of these gives you a sequence:")
  var stock = opening_stock()
  stock.move([Expression.furious.face()], :kitchen)
  set_stock(tab, stock)
  expect tab.is_visible("This is a start, but the shot will still be blocked:")
  tab.click(offered(tab)[0])
  expect reason(tab)[0] == "Blocked between frames 4 and 5"
  stock.move(library.faces.map(face => face.id), :harbour)
  set_stock(tab, stock)
  expect offered(tab).is_empty() and tab.has_text(css(".changes"), "No small change would help.")
}

test "when the closest lookalike is out of reach, the next one that works is offered" {
  tab = open_tab("/")
  var stock = opening_stock()
  stock.move([Expression.sly.face()], :kitchen)
  set_stock(tab, stock)
  set_shot(tab, between(:calm, :sly, 8, 25))
  expect tab.texts(css(".changes small")) == ["This gives you a sequence:"]
  tab.click(offered(tab)[0])
  expect is_solved(tab) and strip_codes(tab).size == 8
  expect sizes_between([strip_faces(tab)[7], library.faces[Expression.sly.face()]]) == [18]
}

test "a blocking step can lead into a pin, which more frames wouldn't help" {
  tab = open_shot(between(:calm, :worried, 20, 40), [(4, :astonished)])
  expect reason(tab) == [
    "Blocked between frames 3 and 4",
    "By frame 3, the closest that Wren can get is still 7.4 mm from the pinned face, Astonished. Your largest step is 4.0 mm.",
  ]
  expect offered(tab) == ["Allow steps of 5.5 mm", "Move the pin to frame 6", "Unpin frame 4"]
  (offer, left) = each((0, "4: Astonished"), (1, "6: Astonished"), (2, ""))
  tab.click(offered(tab)[offer])
  expect reason(tab).is_empty() and pins(tab).join("") == left
}

test "a pin whose face goes missing is offered a lookalike" {
  tab = open_tab("/")
  from_pin_menu(tab, 5, "Pin all that are shown up to here")
  send_to_the_kitchen(tab, "13-15")
  send_to_the_kitchen(tab, "10-07")
  expect reason(tab) == ["Blocked at frame 3", "The pinned face, 10-07, is out on the Kitchen set."]
  expect offered(tab) == ["Pin a lookalike, 11-07", "Unpin frame 3"]
}

test "a pin that's mismatched with an end is offered a lookalike" {
  rose = Map<Frame, FaceId>.of_pairs([(4, face_coded("11-11").id)])
  tab = open_shot(Shot { ..between(:glum, :pleased, 16, 40), pins: rose })
  expect reason(tab) == [
    "Blocked at frame 5",
    "The pinned face, 11-11, is in Rose paint and the ending face, Pleased, is in Honey, which are marked as mismatched.",
  ]
  expect offered(tab) == ["Pin a lookalike, 19-11", "Unpin frame 5"]
  tab.click("Pin a lookalike, 19-11")
  expect pins(tab) == ["5: 19-11"] and reason(tab).is_empty()
}

test "a pin that's mismatched with an earlier one names it" {
  mixed =
    Map<Frame, FaceId>.of_pairs([(4, face_coded("11-11").id), (12, Expression.pleased.face())])
  tab = open_shot(Shot { ..between(:glum, :calm, 20, 40), pins: mixed })
  expect reason(tab) == [
    "Blocked at frame 13",
    "The pinned face, Pleased, is in Honey paint and the face pinned on frame 5, 11-11, is in Rose, which are marked as mismatched.",
  ]
}

test "shortening a shot onto a pin, or past it, blocks the shot and loses nothing" {
  tab = open_astonishing_news()
  before = strip_codes(tab)
  for (frames, why) in [
    (10, "the shot ends on frame 10"),
    (11, "that's the frame of the ending face, Overjoyed"),
  ] {
    tab.type("Frames", "{frames}")
    expect reason(tab) == ["Blocked at frame 11", "Astonished is pinned on frame 11, but {why}."]
    expect offered(tab) == ["Use 15 frames", "Unpin frame 11"]
  }

  tab.type("Frames", "20")
  expect strip_codes(tab) == before
}

test "a pin that lacks the mouth required on its frame blocks the shot" {
  tab = open_astonishing_news()
  require_mouth(tab, 11, "MM")
  expect reason(tab) == [
    "Blocked at frame 11",
    "MM is required here, but the pinned face is Astonished, whose mouth is OH.",
  ]
  expect offered(tab).has("Drop MM from frame 11") and offered(tab).has("Unpin frame 11")
}

const still_blocked = "This is a start, but the shot will still be blocked:"

fn advice_given(tab: BrowserTab) -> List<Text> { tab.texts(css(".changes small")) + offered(tab) }

test "the offers come in order: more room, then moves, then dropping and unpinning" {
  tab = open_astonishing_news()
  require_mouth(tab, 13, "MM")
  expect reason(tab)[0] == "Blocked between frames 12 and 13"
  expect tab.texts(css(".too-large .size")) == ["5.9"]
  expect offered(tab) == [
    "Allow steps of 6.0 mm", "Move MM to frame 16", "Move the pin to frame 9",
    "Drop MM from frame 13", "Unpin frame 11",
  ]
}

test "more frames and larger steps are one offer, when the shot needs both" {
  tab = open_shot(between(:wailing, :sly, 3, 20))
  expect advice_given(tab) == ["This gives you a sequence:", "Use 9 frames, and steps of 4.0 mm"]
}

test "when no offer is enough, the page offers to unpin and says that the shot will still be blocked" {
  tab = open_shot(between(:calm, :worried, 20, 40), [(12, :astonished), (15, :astonished)])
  send_to_the_kitchen(tab, "05-21")
  expect advice_given(tab) == [still_blocked, "Unpin frame 12"]
}

test "the page doesn't say that no one change would do, when retiming would" {
  tab = open_shot(between(:glum, :overjoyed, 4, 40), [(3, :astonished)])
  expect advice_given(tab) == [still_blocked, "Unpin frame 3"]
  retime(tab, 20)
  expect reason(tab).is_empty()
}

test "a mismatched pin is offered for unpinning, when that spares her hold on the blamed one" {
  rose = Map<Frame, FaceId>.of_pairs([(4, face_coded("11-11").id)])
  tab = open_shot(Shot { ..between(:glum, :calm, 24, 40), pins: rose }, [
    (14, :pleased), (18, :pleased),
  ])
  expect reason(tab)[0] == "Blocked at frame 14"
  expect advice_given(tab) == ["This gives you a sequence:", "Unpin frame 5"]
  tab.click("Unpin frame 5")
  expect marks(tab).is_empty()
  for faces in sequences(tab) {
    expect faces[13..18].all(face => face.id == Expression.pleased.face())
  }
}

test "the pin before a blocking step is offered for unpinning, when the one after it won't do" {
  tab = open_shot(between(:calm, :pleased, 20, 40), [(8, :overjoyed), (9, :glum), (10, :glum)])
  expect advice_given(tab) == ["This gives you a sequence:", "Unpin frame 8"]
}
