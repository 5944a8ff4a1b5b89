import test_tabs { css, open_tab, role }
import ./reading { ends, strip_codes }
import ./samples { face_coded }
import ./stock { opening_stock }
import ./working { from_pin_menu, pick_key_face, pin_key_face, set_stock }

with test_tabs

test "picking key faces changes the two ends of the sequence" {
  tab = open_tab("/")
  tab.click("Starting face: Glum")
  pick_key_face(tab, "Calm")
  tab.click("Ending face: Overjoyed")
  pick_key_face(tab, "Astonished")
  expect ends(tab) == ["Calm", "Astonished"] and tab.count(role(:dialog)) == 0
  expect strip_codes(tab).first() == "30-02" and strip_codes(tab).last() == "05-21"
}

test "sculpting a face's measurements puts that face first" {
  tab = open_tab("/")
  tab.click("Starting face: Glum")
  pose = face_coded("19-07").pose
  tab.type("Jaw", "{pose.jaw}")
  tab.type("Lip width", "{pose.lip_width}")
  tab.type("Lip curl", "{pose.lip_curl}")
  tab.type("Brow lift", "{pose.brow_lift}")
  tab.type("Brow tilt", "{pose.brow_tilt}")
  expect tab.texts(css(".lookalikes .name"))[0] == "19-07"
  tab.click(css(".lookalikes .name", text: "19-07"))
  expect ends(tab)[0] == "19-07" and strip_codes(tab)[0] == "19-07"
}

test "leaving halfway changes nothing, and the next visit starts afresh" {
  tab = open_tab("/")
  tab.click("Starting face: Glum")
  tab.type("Jaw", "80")
  tab.press("escape")
  expect ends(tab) == ["Glum", "Overjoyed"]
  tab.click("Starting face: Glum")
  expect tab.value("Jaw") == "0" and tab.texts(css(".lookalikes .name"))[0] == "Glum"
}

test "a face that's out can't be picked, and one that clashes says so" {
  tab = open_tab("/")
  var stock = opening_stock()
  stock.move([Expression.calm.face()], :kitchen)
  stock.mark(face_coded("08-24").batch, face_coded("24-04").batch, true)
  set_stock(tab, stock)
  tab.click("Starting face: Glum")
  expect tab.texts(css(".key-faces :disabled .name")) == ["Calm"]
  expect tab.texts(css(".key-faces small"))[..2] == ["Out on a set", "Paint clashes"]
}

test "a face that clashes with a pin says so, unless it would replace that pin" {
  tab = open_tab("/")
  var stock = opening_stock()
  stock.mark(:honey, :apricot, true)
  set_stock(tab, stock)
  tab.click("Starting face: Glum")
  pick_key_face(tab, "Calm")
  pin_key_face(tab, 4, "Pleased")
  clashing = css(".key-faces .tile:has(.problem) .name")
  for (frame, item, names) in [
    (6, "Pick a face to pin…", "Sly Glum Sulky"),
    (4, "Pick another face…", ""),
  ] {
    from_pin_menu(tab, frame, item)
    expect tab.texts(clashing).join(" ") == names
    tab.press("escape")
  }

  tab.click("Ending face: Overjoyed")
  expect tab.texts(clashing) == ["Sly", "Glum", "Sulky"]
}
