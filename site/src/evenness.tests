// Measures the sequences that the search gives on the real library. Lengths are in tenths of a
// millimetre, and each bound is just above what's measured today, so that a change for the worse
// is noticed.
import ./expressions { Expression }
import ./face { Face, Mouth }
import ./library
import ./measuring { has_flicker, largest_step, sizes_between }
import ./puzzles { stays_on_course }
import ./samples { between, found_for }
import ./search
import ./shot { Shot }

// A shot for each pair of key faces, at the loosest limit, taking the lengths from 6 to 16 in turn.
fn survey_shots(has_mouth: Bool) -> List<Shot> {
  var shots = List<Shot>()
  for at, start in Expression.all {
    for end in Expression.all[at + 1..] {
      var shot = between(start, end, 6 + shots.size % 11, 80)
      if has_mouth { shot.set_mouth(shot.frames / 2, Mouth.all[shots.size % 7]) }
      shots.push(shot)
    }
  }

  shots
}

// How far a step is from the sequence's average step, on average. A hold counts as a step of 0.
fn unevenness(faces: [Face]) -> F64 {
  sizes = sizes_between(faces).map(size => F64(size))
  usual = average(sizes)
  average(sizes.map(size => (size - usual).abs()))
}

fn holds(faces: [Face]) -> F64 { F64(sizes_between(faces).count(size => size == 0)) }

// How far the worst face is outside the span between the two ends, in all measurements together.
fn straying(faces: [Face]) -> F64 {
  (start, end) = (faces[0], faces[faces.size - 1])
  direct = sizes_between([start, end])[0]
  F64(faces.map(face => (sizes_between([start, face, end]).sum() - direct) / 2).max() else 0)
}

fn average(numbers: [F64]) -> F64 { numbers.sum() / F64(numbers.size) }

fn average_largest_step(found: [List<Face>]) -> F64 {
  average(found.map(faces => F64(largest_step(faces, 1, faces.size))))
}

test "Glum to Overjoyed in 16 frames has no step over 3.0 mm, however loose the limit" {
  shot = between(:glum, :overjoyed, 16, each(30, 40, 80))
  found = found_for(shot)
  expect found.all(faces => stays_on_course(library.faces, shot, faces.map(face => face.id)))
  expect sizes_between(found[0]) == [25, 21, 27, 16, 21, 19, 24, 29, 16, 0, 22, 0, 30, 29, 15]
  expect found.size == 3 and found.all(faces => sizes_between(faces).all(size => size <= 35))
}

test "where the evenest way flickers, another way can do without a hold" {
  found = found_for(between(:pleased, :curious, 8, 40))
  expect found.size == 3 and found.all(faces => not has_flicker(faces) and holds(faces) == 0.0)
}

test "between any two key faces, the steps are even and the faces stay on course" {
  set_time_limit(120s)
  found = survey_shots(false).map(shot => found_for(shot))
  (firsts, all) = (found.map(sequences => sequences[0]), found.flat_map(sequences => sequences))
  expect firsts.size == 66 and all.size >= 195
  expect average_largest_step(firsts) < 30.2 and average_largest_step(all) < 32.1
  expect average(firsts.map(unevenness)) < 7.2 and average(all.map(unevenness)) < 8.1
  expect average(firsts.map(holds)) < 2.3 and average(all.map(holds)) < 2.7
  expect average(firsts.map(straying)) < 7.0 and average(all.map(straying)) < 6.5
  expect all.all(faces => unevenness(faces) < 15.0 and straying(faces) <= 30.0)
  expect not all.any(has_flicker)
}

test "the steps are still even when a mouth is required halfway" {
  set_time_limit(120s)
  found = survey_shots(true).map(shot => found_for(shot))
  (firsts, all) = (found.map(sequences => sequences[0]), found.flat_map(sequences => sequences))
  expect firsts.size == 66 and all.size >= 188
  expect average_largest_step(firsts) < 33.7 and average_largest_step(all) < 35.9
  expect average(firsts.map(unevenness)) < 6.5 and average(all.map(unevenness)) < 7.4
  expect average(firsts.map(holds)) < 1.5 and average(all.map(holds)) < 1.8
  expect all.all(faces => unevenness(faces) < 20.5)
}

test "once the first sequence is on course, loosening the limit leaves it as it is" {
  set_time_limit(120s)
  for shot in survey_shots(each(false, true))[..22] {
    first = found_for(shot)[0]
    notch = (sizes_between(first).max() else 0).round_up(5).clamp(20, 80)
    expect found_for(Shot { ..shot, step_limit: notch })[0] == first
  }
}
