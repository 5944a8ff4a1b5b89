// Compares the search with trying every sequence, on small shots whose stretches compete for paint.

import random { Rng }
import ./face { Batch, Mouth }
import ./puzzles { distance, every_sequence, face_with, notches, span_is_on_course, spans }
import ./search

data Trial { faces: List<Face>, stock: Stock, shot: Shot }

// The ends and the pins are in Peach, which matches everything, so that most shots have sequences.
// Each other paint has a face about halfway between each two of them, which is often off course.
fn draw_trial(edit rng: Rng) -> Trial {
  faces = List.filled_by(9, id => {
    if id < 3 { return face_with(id, id * 55) }
    jaw = 15 + id % 2 * 55 + rng.below(26)
    face_with(id, jaw, Batch.all[1 + id % 3], brow_lift: [0, 5, 11, 12][rng.below(4)])
  })

  var stock = Stock {}
  stock.mark(:apricot, :rose, true)
  stock.mark(:rose, :honey, rng.chance(0.7))
  stock.mark(:apricot, :honey, rng.chance(0.7))
  var shot = Shot {
    start: 0,
    end: rng.below(3),
    frames: 6 + rng.below(2),
    step_limit: notches[4 + rng.below(4)],
  }

  shot.set_pin(2 + rng.below(2), 1)
  if rng.chance(0.4) { shot.set_pin(4, rng.below(3)) }
  if rng.chance(0.3) {
    shot.set_mouth(1 + rng.below(4), [Mouth.ff, Mouth.eh, Mouth.ah][rng.below(3)])
  }

  Trial { faces, stock, shot }
}

fn Trial.off_course(self, ids: [Int]) -> List<(Int, Int)> {
  spans(@shot).filter(span => not span_is_on_course(@faces, @shot, ids, span))
}

fn Trial.notch(self, ids: [Int], span: (Int, Int)) -> Int {
  sizes = List.filled_by(
    span.1 - span.0,
    at => distance(@faces[ids[span.0 + at]], @faces[ids[span.0 + at + 1]]),
  )
  notches.first_where(notch => sizes.all(size => size <= notch)) else panic("it's within the limit")
}

fn Trial.rank(self, ids: [Int]) -> (Int, Int, List<Int>) {
  (
    @off_course(ids).size,
    @notch(ids, (0, ids.size - 1)),
    spans(@shot).map(span => @notch(ids, span)),
  )
}

fn differ_only_in(span: (Int, Int), ids: [Int], others: [Int]) -> Bool {
  ids[..=span.0] == others[..=span.0] and ids[span.1..] == others[span.1..]
}

test "each stretch does as well as trying every sequence shows that it can" (seed: Int) {
  var rng = random.new(seed)
  trial = draw_trial(edit rng)
  all = every_sequence(trial.faces, trial.stock, trial.shot)
  found = search.sequences(trial.faces, trial.stock, trial.shot).map(sequence => sequence.ids)
  expect found.is_empty() == all.is_empty() and found.all(ids => all.has(ids))
  first = found.first() else return
  expect trial.rank(first) == all.map(ids => trial.rank(ids)).min()
  for ids in found {
    expect trial.off_course(ids) == trial.off_course(first)
    for span in spans(trial.shot) {
      expect trial.notch(ids, span) <= trial.notch(first, span) + 5
      is_silent = not trial.shot.mouths.keys().any(frame => span.0 < frame < span.1)
      if ids[span.0] == ids[span.1] and is_silent {
        expect ids[span.0..span.1].all(id => id == ids[span.0])
      }

      if trial.off_course(ids).has(span) {
        rivals = all.filter(other => differ_only_in(span, ids, other))
        expect rivals.all(other => trial.off_course(other).has(span))
      }
    }
  }
}

test "the limit that's offered is the lowest at which every stretch is on course" (seed: Int) {
  var rng = random.new(seed)
  trial = draw_trial(edit rng)
  on_course = every_sequence(trial.faces, trial.stock, trial.shot.with_step_limit(80))
    .filter(ids => trial.off_course(ids).is_empty())
  expect search.limit_for_course(trial.faces, trial.stock, trial.shot)
    == on_course.map(ids => trial.notch(ids, (0, ids.size - 1))).min()
}

// The jaw opens by 5 mm and then by 5 mm again, with one in-between each time. Rose and Honey don't
// match, and each has a face for each stretch: its jaw's distance from the middle, and its brows.
fn competing(rose: [(Int, Int); 2], honey: [(Int, Int); 2], step_limit: StepLimit) -> List<Int> {
  var faces = [0, 50, 100].map(jaw => face_with(jaw / 50, jaw)), stock = Stock {}
  for (batch, looks) in [(Batch.rose, rose), (Batch.honey, honey)] {
    for at, (jaw, brow_lift) in looks {
      faces.push(face_with(faces.size, 25 + at * 50 + jaw, batch, brow_lift: brow_lift))
    }
  }

  stock.mark(:rose, :honey, true)
  shot = Shot { start: 0, end: 2, frames: 5, step_limit, pins: Map.of_pairs([(2, 1)]) }
  search.sequences(faces, stock, shot)[0].ids
}

test "where stretches compete, the fewest go off course, and then the whole shot has the lowest notch" {
  (in_rose, in_honey) = ([0, 3, 1, 4, 2], [0, 5, 1, 6, 2])
  expect competing([(0, 0), (0, 11)], [(20, 0), (20, 0)], 45) == in_honey
  expect competing([(0, 0), (0, 11)], [(20, 0), (20, 0)], 40) == in_rose
  expect competing([(0, 0), (15, 0)], [(10, 0), (10, 0)], 45) == in_honey
  expect competing([(5, 0), (10, 0)], [(10, 0), (0, 0)], 45) == in_rose
}

test "a shot from a face to itself holds it, with a pin or without" {
  faces = [face_with(0, 20), face_with(1, 22)]
  var shot = Shot { start: 0, end: 0, frames: 6, step_limit: 40 }
  if each(false, true) { shot.set_pin(3, 0) }
  expect search.sequences(faces, Stock {}, shot).map(it => it.ids) == [List.filled(6, 0)]
}
