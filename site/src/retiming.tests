// Frames count from 0 here, as they do in the code.
import ./face { Mouth }
import ./library { FaceId }

fn shot_of(
  frames: FrameCount,
  take pins: List<(Frame, FaceId)> = [],
  take mouths: List<(Frame, Mouth)> = [],
) -> Shot {
  Shot {
    start: 1,
    end: 2,
    frames,
    step_limit: 45,
    pins: Map.of_pairs(pins),
    mouths: Map.of_pairs(mouths),
  }
}

test "a place is measured from the first frame to the last" {
  expect [0, 4, 12].map(frame => landing(frame, 13, 19)) == [0, 6, 18]
}

test "every frame lands on the nearest, and on the later of two that are as near" {
  for from in 3..=36 {
    for to in 3..=36 {
      for frame in 0..from {
        nearest = List
          .filled_by(to, at => at)
          .min_by(at => ((at * (from - 1) - frame * (to - 1)).abs(), -at))
        expect nearest == landing(frame, from, to)
      }
    }
  }
}

test "pins and mouths move together, and may come to share a frame or land on an end" {
  shot = shot_of(20, pins: [(1, 7), (10, 8)], mouths: [(9, :mm), (18, :ah)])
  expect retime(shot, 5) == :done(shot_of(5, pins: [(0, 7), (2, 8)], mouths: [(2, :mm), (4, :ah)]))
}

test "a length that would put two different pins or mouths on one frame is refused" {
  expect retime(shot_of(20, pins: [(10, 8), (9, 7)]), 5) == :loses_a_pin(:crowded(9, 10))
  expect retime(shot_of(20, mouths: [(8, :mm), (9, :mm), (10, :ah)]), 5)
    == :loses_a_mouth(:crowded(8, 10))
}

test "two that are alike become one" {
  shot = shot_of(20, pins: [(9, 7), (10, 7)], mouths: [(4, :mm), (5, :mm)])
  expect retime(shot, 5) == :done(shot_of(5, pins: [(2, 7)], mouths: [(1, :mm)]))
}

test "one that's past the end stays behind the others, as far as the 36th frame" {
  shot = shot_of(10, pins: [(7, 7), (10, 8)])
  expect retime(shot, 19) == :done(shot_of(19, pins: [(14, 7), (20, 8)]))
  expect retime(shot, 32) == :done(shot_of(32, pins: [(24, 7), (34, 8)]))
  expect retime(shot, 33) == :loses_a_pin(:too_late(10))
  expect retime(shot_of(3, mouths: [(5, :oo)]), 15) == :done(shot_of(15, mouths: [(35, :oo)]))
  expect retime(shot_of(3, mouths: [(5, :oo)]), 16) == :loses_a_mouth(:too_late(5))
}

test "retiming to the length that a shot has changes nothing" (shot: Shot) {
  expect retime(shot, shot.frames) == :done(shot)
}

test "a shot that's made slower and then as quick again is as it was" (
  shot: Shot,
  frames: FrameCount,
) {
  if frames >= shot.frames and retime(shot, frames) is :done(slower) {
    expect retime(slower, shot.frames) == :done(shot)
  }
}
