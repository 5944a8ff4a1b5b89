// The sequences for shots with pins, read back from the page. Frames count from 1, as they do
// there, and lengths are in tenths of a millimetre.
import test_tabs { css, open_tab }
import ./library
import ./measuring { largest_step }
import ./puzzles { span_is_on_course }
import ./reading { marks, pins, strip_codes }
import ./samples { between }
import ./working {
  from_pin_menu, open_astonishing_news, open_shot, require_mouth, send_to_the_kitchen, sequences,
}

with test_tabs

test "Glum to Overjoyed by way of Astonished is one shot, with one paint rule and one list" {
  tab = open_astonishing_news()
  found = sequences(tab)
  expect marks(tab).is_empty() and largest_step(found[0], 1, 20) <= 35
  for faces in found {
    paints = faces.map(face => face.batch)
    expect library.code(faces[10].id) == "05-21"
    expect not paints.has(:ivory) and not (paints.has(:rose) and paints.has(:honey))
    expect faces[..11].all(face => face.pose.lip_curl <= 17)
  }

  listed = tab.texts(css(".pick small"))
    .flat_map(text => text.replace(",", "").words().list().filter_map(word => word.to_int()))
  expect listed.sorted() == List.filled_by(20, frame => frame + 1)
  tab.reload()
  expect pins(tab) == ["11: Astonished"]
  tab.click("Reverse the shot")
  expect pins(tab) == ["10: Astonished"] and strip_codes(tab)[9] == "05-21"
}

test "a hurried stretch takes large steps, and the rest of the shot doesn't" {
  tab = open_shot(between(:calm, :worried, 20, 80), [(4, :astonished)])
  expect marks(tab).is_empty()
  for at, faces in sequences(tab) {
    room = if at == 0 { 0 } else { 5 }
    expect largest_step(faces, 1, 4) <= 55 + room and largest_step(faces, 4, 20) <= 30 + room
  }
}

test "one stretch goes out of its way, and doesn't take the other with it" {
  shot = between(:curious, :calm, 26, 40)
  tab = open_shot(shot, [(16, :sulky)])
  require_mouth(tab, 4, "AH")
  (found, mark) = (sequences(tab), "Goes out of its way in frames 1 to 16")
  expect marks(tab) == List<Text>.filled(found.size, mark) and largest_step(found[0], 16, 26) <= 25
  for faces in found {
    expect span_is_on_course(library.faces, shot, faces.map(face => face.id), (15, 25))
    expect faces[15..].all(face => face.pose.jaw <= 10)
  }

  tab.click("Copy")
  expect tab.texts(css(".fetch-list .warning")) == [mark]
    and (tab.copied() else "").lines().has(mark)
  expect tab.texts(css(".course-offer button")) == ["Allow steps of 4.5 mm"]
  tab.click("Allow steps of 4.5 mm")
  expect tab.count(css(".choice")) > 0 and marks(tab).is_empty()
}

test "a mark that names two stretches fits on its card and on the list" {
  set_time_limit(120s)
  tab = open_shot(between(:curious, :sulky, 36, 40), [(14, :sulky), (21, :curious)])
  for frame in [4, 24] { require_mouth(tab, frame, "AH") }
  expect marks(tab)[0] == "Goes out of its way in frames 1 to 14 and 21 to 36"
  for width in [320, 760, 1400] {
    tab.resize(width, 900)
    expect not tab.overflows_horizontally(css(".choice:first-of-type"))
    expect not tab.overflows_horizontally(css(".fetch-list"))
  }
}

test "the frames that she has shot stay as they are when a later face goes missing" {
  tab = open_tab("/")
  from_pin_menu(tab, 5, "Pin all that are shown up to here")
  expect pins(tab) == ["2: 09-07", "3: 10-07", "4: 11-11", "5: 12-11"]
  expect strip_codes(tab)[6] == "13-15"
  send_to_the_kitchen(tab, "13-15")
  for faces in sequences(tab) {
    expect faces[1..5].map(face => library.code(face.id)) == ["09-07", "10-07", "11-11", "12-11"]
  }
}

test "a shot of 36 frames passes through four pins, and holds between two that are alike" {
  set_time_limit(120s)
  tab = open_shot(between(:calm, :pleased, 36, 40), [
    (9, :astonished), (13, :astonished), (22, :worried), (28, :calm),
  ])
  require_mouth(tab, 32, "EE")
  found = sequences(tab)
  expect marks(tab).is_empty()
  expect found.all(faces => faces[8..13].all(face => library.code(face.id) == "05-21"))
  expect largest_step(found[0], 1, 22) <= 30 and largest_step(found[0], 22, 36) <= 25
}
