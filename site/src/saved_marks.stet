// Reads the saved marks. Damaged ones are read an entry at a time, so that a bad entry doesn't take
// the others with it.
import json { RawJson }
import ./library { FaceId }
import ./stock { FilmSet, Mismatch, Stock }

// The JSON of each saved entry, and whatever else is already known to be unreadable.
data Entries { out: List<Text> = [], mismatches: List<Text> = [], unread: List<Text> = [] }

// All that can be read of a saved Stock. The rest is listed in its `unread`.
pub fn read(text: Str) -> Stock {
  // Decoding fills in a missing list, so it's only trusted with text that the page could have
  // saved.
  if json.try_decode<Stock>(text) is some(saved) and json.encode(saved) == text { return saved }
  salvage(text)
}

fn salvage(text: Str) -> Stock {
  stock_from(entries_in(text) else return Stock { ..stock.opening_stock(), unread: [text] })
}

fn entries_in(text: Str) -> Entries? {
  parts = try json.try_decode<Map<Text, RawJson>>(text)

  // The page always saves both lists, even when they're empty.
  lists = ["out", "mismatches"]
  missing = lists.filter(name => not parts.has(name))
  if missing.size == lists.size { return none }

  var entries = Entries { unread: missing.map(name => "{json.quote(name)} is missing") }
  for name, value in parts {
    if name == "out" and items_in(value) is some(items) {
      entries.out = items
    } else if name == "mismatches" and items_in(value) is some(items) {
      entries.mismatches = items
    } else if name == "unread" and json.try_decode<List<Text>>(value.text()) is some(earlier) {
      entries.unread.append(earlier)
    } else {
      entries.unread.push("{json.quote(name)}:{value.text()}")
    }
  }

  entries
}

fn items_in(list: RawJson) -> List<Text>? {
  (try json.try_decode<List<RawJson>>(list.text())).map(item => item.json())
}

fn stock_from(entries: Entries) -> Stock {
  // A face is out just when some entry names it, whatever is wrong with the other entries.
  claim every entry in entries.out {
    if loan_in(entry) is some(loan) { result.out.has(loan.id) }
  }

  claim every id, set in result.out {
    any entry in entries.out {
      loan_in(entry) is some(loan) and loan.id == id and (loan.set else :unknown) == set
    }
  }

  claim every marked: Mismatch {
    result.mismatches.has(marked)
      == any entry in entries.mismatches { mismatch_in(entry) == marked }
  }

  // Nothing is lost without a word.
  claim every entry in entries.out { loan_in(entry)?.set is not none or result.unread.has(entry) }
  claim every entry in entries.mismatches {
    mismatch_in(entry) is not none or result.unread.has(entry)
  }

  claim every entry in entries.unread { result.unread.has(entry) }

  var found = Stock { unread: entries.unread }
  for entry in entries.out {
    loan = loan_in(entry)
    if loan is some(Loan { id, set }) { found.out[id] = set else :unknown }
    if loan?.set is none { found.unread.push(entry) }
  }

  for entry in entries.mismatches {
    if mismatch_in(entry) is some(marked) {
      found.mismatches.push(marked)
    } else {
      found.unread.push(entry)
    }
  }

  found
}

// A face that's out. Its set is none if that part of the entry can't be read.
data Loan { id: FaceId, set: FilmSet? }

fn loan_in(entry: Str) -> Loan? {
  parts = try json.try_decode<List<RawJson>>(entry)
  id = try json.try_decode<FaceId>((try parts.first()).text())
  Loan { id, set: if parts is [_, set] { json.try_decode<FilmSet>(set.text()) } else { none } }
}

fn mismatch_in(entry: Str) -> Mismatch? { json.try_decode<Mismatch>(entry) }
