// Fits the same acting into more frames or fewer.
import ./shot { Frame, FrameCount, Shot, most_frames }

// Why a shot's pins, or its mouths, can't all be kept at another length.
pub type Snag =
  // These frames ask for different things, and would become the same frame.
  | crowded(earlier: Frame, later: Frame)
  // This frame is past the end, and would go beyond the longest shot.
  | too_late(Frame)

pub type Retiming = done(Shot) | loses_a_pin(Snag) | loses_a_mouth(Snag)

// Where a frame of a shot that has `from` frames comes when the shot has `to`.
pub fn landing(frame: Frame, from: FrameCount, to: FrameCount) -> Int {
  // Its place is frame / (from - 1), and it lands under half a frame early or at most half late.
  claim -(from - 1) < 2 * (result * (from - 1) - frame * (to - 1)) <= from - 1

  (2 * frame * (to - 1) + from - 1) / (2 * (from - 1))
}

pub fn retime(shot: Shot, frames: FrameCount) -> Retiming {
  claim never panics
  claim (result is :done(_))
    == (can_all_land(shot.pins, shot.frames, frames)
      and can_all_land(shot.mouths, shot.frames, frames))

  claim if result is :loses_a_pin(snag) { is_true_of(snag, shot.pins, shot.frames, frames) }
  claim if result is :loses_a_mouth(snag) { is_true_of(snag, shot.mouths, shot.frames, frames) }
  claim if result is :done(retimed) {
    retimed.frames == frames
      and (retimed.start, retimed.end, retimed.step_limit)
        == (shot.start, shot.end, shot.step_limit)
      and have_landed(shot.pins, retimed.pins, shot.frames, frames)
      and have_landed(shot.mouths, retimed.mouths, shot.frames, frames)
  }

  if snag_in(shot.pins, shot.frames, frames) is some(snag) { return :loses_a_pin(snag) }
  if snag_in(shot.mouths, shot.frames, frames) is some(snag) { return :loses_a_mouth(snag) }
  (pins, mouths) =
    (landed(shot.pins, shot.frames, frames), landed(shot.mouths, shot.frames, frames))
  :done(Shot { ..shot, frames, pins, mouths })
}

spec fn can_all_land<T: Equal>(wishes: Map<Frame, T>, from: FrameCount, to: FrameCount) -> Bool {
  every frame, wish in wishes {
    landing(frame, from, to) < most_frames and every other, other_wish in wishes {
      landing(other, from, to) != landing(frame, from, to) or other_wish == wish
    }
  }
}

spec fn is_true_of<T: Equal>(
  snag: Snag,
  wishes: Map<Frame, T>,
  from: FrameCount,
  to: FrameCount,
) -> Bool {
  match snag {
    :crowded(earlier, later) => earlier < later
      and wishes.has(earlier)
      and wishes.has(later)
      and wishes.get(earlier) != wishes.get(later)
      and landing(earlier, from, to) == landing(later, from, to)
    :too_late(frame) =>
      wishes.has(frame) and frame >= from and landing(frame, from, to) >= most_frames
  }
}

// Each wish is on the frame that it lands on, and there are no others.
spec fn have_landed<T: Equal>(
  before: Map<Frame, T>,
  after: Map<Frame, T>,
  from: FrameCount,
  to: FrameCount,
) -> Bool {
  (every frame, wish in before {
    landing(frame, from, to) < most_frames and after.get(landing(frame, from, to)) == wish
  })
    and every frame, _ in after {
      any source, _ in before { landing(source, from, to) == frame }
    }
}

// The first snag, in the order of the frames.
fn snag_in<T: Equal>(wishes: Map<Frame, T>, from: FrameCount, to: FrameCount) -> Snag? {
  claim if result is some(snag) {
    is_true_of(snag, wishes, from, to)
  } else {
    can_all_land(wishes, from, to)
  }

  for frame in 0..most_frames {
    invariant every done, done_wish in wishes {
      if done < frame {
        landing(done, from, to) < most_frames and every other, other_wish in wishes {
          other >= frame
            or landing(other, from, to) != landing(done, from, to)
            or other_wish == done_wish
        }
      }
    }

    wish = wishes.get(frame) else continue
    if landing(frame, from, to) >= most_frames { return :too_late(frame) }
    for earlier in 0..frame {
      invariant every done, done_wish in wishes {
        done >= earlier or landing(done, from, to) != landing(frame, from, to) or done_wish == wish
      }

      other = wishes.get(earlier) else continue
      if other != wish and landing(earlier, from, to) == landing(frame, from, to) {
        return :crowded(earlier, frame)
      }
    }
  }

  none
}

fn landed<T: Equal + Copy>(
  wishes: Map<Frame, T>,
  from: FrameCount,
  to: FrameCount,
) -> Map<Frame, T> {
  proved require can_all_land(wishes, from, to)
  claim have_landed(wishes, result, from, to)

  var moved = Map<Frame, T>()
  for frame, wish in wishes { moved[landing(frame, from, to)] = wish }
  moved
}

pub proof fn the_same_length_changes_nothing(shot: Shot) {
  claim retime(shot, shot.frames) is :done(retimed) and retimed == shot

  prove every frame: Frame { landing(frame, shot.frames, shot.frames) == frame }
}

// She can always have it slower, unless something is past the end.
pub proof fn slowing_is_never_refused(shot: Shot, frames: FrameCount) {
  require frames >= shot.frames
  require every frame, _ in shot.pins { frame < shot.frames }
  require every frame, _ in shot.mouths { frame < shot.frames }
  claim retime(shot, frames) is :done(_)
}

// The action is never played out of order, and none of it is pushed past the end.
pub proof fn the_action_keeps_its_order(
  earlier: Frame,
  later: Frame,
  from: FrameCount,
  to: FrameCount,
) {
  require earlier < later
  claim landing(earlier, from, to) <= landing(later, from, to)
  claim if to >= from { landing(earlier, from, to) < landing(later, from, to) }
  claim if later < from { landing(later, from, to) < to }
}

// Every face that she pinned and every mouth that she required is still asked for.
pub proof fn retiming_loses_nothing(shot: Shot, frames: FrameCount) {
  claim if retime(shot, frames) is :done(retimed) {
    (every _, id in shot.pins {
      any _, kept in retimed.pins { kept == id }
    })
      and every _, mouth in shot.mouths {
        any _, kept in retimed.mouths { kept == mouth }
      }
  }
}
