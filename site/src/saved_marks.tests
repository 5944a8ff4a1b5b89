const rose_and_honey = Mismatch { first: :rose, second: :honey }

test "marks that the page saved read back as they were" (saved: Stock) {
  expect read(json.encode(saved)) == saved and salvage(json.encode(saved)) == saved
}

test "marks that were saved before there was a list of unread ones still read" {
  expect read(`{"out":[[3,"kitchen"]],"mismatches":[{"first":"rose","second":"honey"}]}`)
    == Stock { out: Map.of_pairs([(3, FilmSet.kitchen)]), mismatches: [rose_and_honey] }
}

test "a bad entry in either list is reported, and costs no other mark" (saved: Stock) {
  list = each("out", "mismatches")
  bad = each(
    `[5000,"kitchen"]`,
    `[-1,"kitchen"]`,
    `["3","kitchen"]`,
    `[]`,
    `null`,
    `{"first":"rose"}`,
    `{"first":"rose","second":"teal"}`,
  )
  is_alone = if list == "out" { saved.out.is_empty() } else { saved.mismatches.is_empty() }
  comma = if is_alone { "" } else { "," }
  damaged = json.encode(saved).replace("\"{list}\":[", "\"{list}\":[{bad}{comma}")
  expect read(damaged) == Stock { ..saved, unread: saved.unread + [bad] }
}

test "a face stays out when only its set can't be read" {
  entry = each(`[3,"attic"]`, `[3]`, `[3,null]`, `[3,"kitchen",1]`)
  expect read("\{\"out\":[{entry}],\"mismatches\":[]}")
    == Stock { out: Map.of_pairs([(3, FilmSet.unknown)]), unread: [entry] }
}

test "a face that's listed twice is out on the later set" {
  expect read(`{"out":[[3,"kitchen"],[3,"harbour"]],"mismatches":[]}`)
    == Stock { out: Map.of_pairs([(3, FilmSet.harbour)]) }
}

test "a part that's misnamed or isn't a list is reported, and the other part is kept" {
  part = each(`"out":7`, `"outs":[[3,"kitchen"]]`, `"unread":[1]`)
  missing: List<Text> = if part == `"out":7` { [] } else { [`"out" is missing`] }
  expect read("\{{part},\"mismatches\":[{json.encode(rose_and_honey)}]}")
    == Stock { mismatches: [rose_and_honey], unread: missing + [part] }
}

test "text with no entries to pick out is reported whole, beside the opening marks" {
  text = each(
    "",
    "null",
    "[]",
    `{}`,
    `{"marks":[]}`,
    `{"out":[[3,"kitch`,
    `{"out":[[3,"kitchen"]],"out":[]}`,
  )
  expect read(text) == Stock { ..stock.opening_stock(), unread: [text] }
}

test "marks that have lost their list of paints say so" {
  marks = read(`{"out":[[3,"kitchen"]]}`)
  expect marks.is_out(3) and marks.unread == [`"mismatches" is missing`]
}

test "whichever parts of the saved text are gone or spoiled, no mark goes without a notice" (
  saved: Stock,
) {
  var parts = List<Text>()
  for name, value in json.decode<Map<Text, RawJson>>(json.encode(saved)) {
    part = each("", "\"{name}\":null", "\"old_{name}\":{value.text()}", "\"{name}\":{value.text()}")
    if part != "" { parts.push(part) }
  }

  marks = read("\{{parts.join(",")}}")
  expect (marks.out, marks.mismatches) == (saved.out, saved.mismatches)
    or not marks.unread.is_empty()
}
