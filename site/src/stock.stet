// What the workshop has marked: the faces that are out on other sets, and the paint that clashes.
import json { Json }
import ./face { Batch }
import ./library { FaceId }

pub table FilmSet | label: Str {
  harbour         | "Harbour set"
  kitchen         | "Kitchen set"
  lighthouse      | "Lighthouse set"
  // For a saved mark whose face can be read, but whose set can't.
  unknown         | "Unknown set"
}

// The sets that a face can be sent to.
pub const destinations = FilmSet.all.filter(set => set != :unknown)

FilmSet is Json

pub data Mismatch { first: Batch, second: Batch }
Mismatch is Json

pub data Stock {
  out: Map<FaceId, FilmSet> = Map(),
  mismatches: List<Mismatch> = [],
  // The text of each saved mark that couldn't be read. It's kept until the animator has seen it.
  unread: List<Text> = [],
}

Stock is Json { is_saved = true }

pub fn Stock.out_on(self, id: Int) -> FilmSet? {
  claim every other, set in @out { other != id or result == set }
  claim (result is none) == every other, _ in @out { other != id }

  @out.get(try FaceId.of(id))
}

pub fn Stock.is_out(self, id: Int) -> Bool {
  claim result == any other, _ in @out { other == id }

  @out_on(id) is not none
}

// A mark counts in both directions, and a batch always matches itself.
pub fn Stock.clashes(self, a: Batch, b: Batch) -> Bool {
  claim result
    == (a != b and any marked in @mismatches {
      (marked.first, marked.second) == (a, b) or (marked.first, marked.second) == (b, a)
    })

  a != b and @mismatches.any(marked => marked.is_between(a, b))
}

fn Mismatch.is_between(self, a: Batch, b: Batch) -> Bool {
  (@first == a and @second == b) or (@first == b and @second == a)
}

pub fn Stock.mark(edit self, a: Batch, b: Batch, is_mismatched: Bool) {
  claim if a != b {
    @clashes(a, b) == is_mismatched and @clashes(b, a) == is_mismatched
  }

  claim every c: Batch {
    every d: Batch {
      (c, d) == (a, b) or (c, d) == (b, a) or @clashes(c, d) == (old self).clashes(c, d)
    }
  }

  claim identical(self, Stock { ..old self, mismatches: @mismatches })

  @mismatches.retain(marked => not marked.is_between(a, b))
  if is_mismatched { @mismatches.push(Mismatch { first: a, second: b }) }
}

// Sends faces to a set, or with none puts them back in their boxes.
pub fn Stock.move(edit self, ids: [FaceId], destination: FilmSet?) {
  claim every id: FaceId {
    @out.get(id) == if ids.has(id) { destination } else { (old @out).get(id) }
  }

  claim identical(self, Stock { ..old self, out: @out })

  for id in ids {
    if destination is some(set) { @out[id] = set } else { @out.swap_remove(id) }
  }
}

// Puts faces back where they were `before` a move, apart from any that have been moved again since.
pub fn Stock.undo_move(edit self, ids: [FaceId], destination: FilmSet?, before: Stock) {
  claim every id: FaceId {
    @out.get(id)
      == if ids.has(id) and (old @out).get(id) == destination {
        before.out.get(id)
      } else {
        (old @out).get(id)
      }
  }

  claim identical(self, Stock { ..old self, out: @out })

  // Undo never frees a face that was already out, or one that some other set has taken since.
  claim every id, set in old @out {
    if before.is_out(id) or set != destination { @is_out(id) }
  }

  for id in ids {
    if @out_on(id) == destination { @move([id], before.out_on(id)) }
  }
}

// Straight after a move, Undo puts every mark back as it was. This is only here for its claim.
pub fn undo_restores(before: Stock, ids: [FaceId], destination: FilmSet?) -> Bool {
  claim result

  var stock = copy before
  stock.move(ids, destination)
  stock.undo_move(ids, destination, before)
  stock == before
}

// How the workshop stands when the page is first opened.
pub fn opening_stock() -> Stock {
  var stock = Stock {}
  stock.move(whole_box(14), :harbour)
  stock.move(whole_box(35), :harbour)
  stock.move(whole_box(27), :kitchen)
  stock.move(List.filled_by(30, n => 11 + n * 38), :lighthouse)
  stock.mark(:rose, :honey, true)
  stock.mark(:rose, :ivory, true)
  stock.mark(:apricot, :ivory, true)
  stock
}

fn whole_box(box: Int) -> List<FaceId> {
  List.filled_by(library.slots_per_box, n => library.id_at(box, n + 1))
}
