// Explains why a shot has no sequence.
import ./face { Face, Mouth, step }
import ./feasibility
import ./guide { Aim }
import ./library { FaceId }
import ./palette { Palette }
import ./route
import ./rules { keeps_rules, keeps_rules_so_far, may_come_next }
import ./search
import ./shot { Frame, Shot, most_frames }
import ./steps { Steps }
import ./stock { FilmSet, Stock }

part proofs/blockage

pub type Blockage =
  // The starting or the ending face is on another set.
  | face_out(frame: Frame, id: Int, set: FilmSet)
  | ends_clash
  | mouth_past_end(frame: Frame, mouth: Mouth)
  // The starting or the ending face hasn't the mouth that's required on its frame.
  | wrong_mouth(frame: Frame, mouth: Mouth)
  // No face with that mouth is in its box, in paint that the shot could use.
  | no_such_mouth(frame: Frame, mouth: Mouth)
  | bad_pin(frame: Frame, id: FaceId, fault: PinFault)
  | gap(Gap)

pub type PinFault =
  | past_end
  // It's on the first or the last frame, which has another face.
  | on_an_end
  | out(FilmSet)
  | lacks(Mouth)
  // Its paint is mismatched with that of an end or an earlier pin.
  | clash(other_frame: Int, other: FaceId)

// A step that's too large, though no smaller one would get past its frame.
pub data Gap {
  // The faces on the frames before the step.
  lead_in: List<Int>,
  next: Int,
  size: Int,
}

// The frame that can't be filled.
pub fn Blockage.frame(self, shot: Shot) -> Int {
  match self {
    :face_out(frame, _, _) | :mouth_past_end(frame, _) => frame
    :wrong_mouth(frame, _) | :no_such_mouth(frame, _) | :bad_pin(frame, _, _) => frame
    :ends_clash => shot.frames - 1
    :gap(gap) => gap.lead_in.size
  }
}

// The face to show on a frame of the blocked shot: the two ends, the pins, and the way up to a gap
// and over it.
pub fn Blockage.face_on(self, frame: Int, shot: Shot) -> Int? {
  claim if self is :gap(gap) and 0 <= frame <= gap.lead_in.size {
    result == if frame == @frame(shot) { gap.next } else { gap.lead_in[frame] }
  }

  if self is :gap(gap) and (gap.lead_in + [gap.next]).get(frame) is some(id) { return id }
  if frame == 0 {
    shot.start
  } else if frame == shot.frames - 1 {
    shot.end
  } else {
    shot.pin_on(frame)
  }
}

// What each kind of blockage tells the animator about her shot.
pub spec fn is_true_of(blockage: Blockage, faces: [Face], stock: Stock, shot: Shot) -> Bool {
  last = shot.frames - 1
  match blockage {
    :face_out(frame, id, set) => ((frame == 0 and id == shot.start)
        or (frame == last and id == shot.end))
      and stock.out_on(id) == set
    :ends_clash => stock.clashes(faces[shot.start].batch, faces[shot.end].batch)
    :mouth_past_end(frame, mouth) => frame > last and shot.mouths.get(frame) == mouth
    :wrong_mouth(frame, mouth) => shot.mouths.get(frame) == mouth
      and ((frame == 0 and faces[shot.start].pose.mouth() != mouth)
        or (frame == last and faces[shot.end].pose.mouth() != mouth))
    :no_such_mouth(frame, mouth) => 0 < frame < last
      and shot.mouths.get(frame) == mouth
      and is_first_unfilled(faces, stock, shot, frame)
      and has_no_face(faces, stock, shot, frame)
    :bad_pin(frame, id, fault) => shot.pins.get(frame) == id
      and id < faces.size
      and is_fault_of(fault, frame, id, faces, stock, shot)
    :gap(gap) => is_first_unfilled(faces, stock, shot, gap.lead_in.size)
      and is_real(gap, faces, stock, shot)
      and gap.size > shot.step_limit
      and is_smallest(gap, faces, stock, shot)
      // The page says that the step is to the ending face, to a pin or to a required mouth.
      and (gap.lead_in.size == last
        or shot.pin_on(gap.lead_in.size) is not none
        or shot.mouth_on(gap.lead_in.size) is not none)
  }
}

pub spec fn is_fault_of(
  fault: PinFault,
  frame: Frame,
  id: FaceId,
  faces: [Face],
  stock: Stock,
  shot: Shot,
) -> Bool {
  last = shot.frames - 1
  match fault {
    :past_end => frame > last
    :on_an_end => (frame == 0 and id != shot.start) or (frame == last and id != shot.end)
    :out(set) => stock.out_on(id) == set
    :lacks(mouth) => shot.mouths.get(frame) == mouth and faces[id].pose.mouth() != mouth
    :clash(other_frame, other) => other < faces.size
      and stock.clashes(faces[id].batch, faces[other].batch)
      and ((other_frame == 0 and other == shot.start)
        or (other_frame == last and other == shot.end)
        or (0 < other_frame < frame <= last and shot.pin_on(other_frame) == other))
  }
}

// The frames before this one can all be filled, but no way of filling them goes any further.
pub spec fn is_first_unfilled(faces: [Face], stock: Stock, shot: Shot, frame: Int) -> Bool {
  (any ids: List<Int> {
    keeps_rules_so_far(faces, stock, shot, ids) and ids.size == frame
  })
    and every ids: List<Int> {
      if keeps_rules_so_far(faces, stock, shot, ids) { ids.size <= frame }
    }
}

// However the frames before it are filled, no face may go on this one, even by a step of any size.
pub spec fn has_no_face(faces: [Face], stock: Stock, shot: Shot, frame: Int) -> Bool {
  every ids: List<Int> {
    every next in 0..faces.size {
      if keeps_rules_so_far(faces, stock, shot, ids) and ids.size == frame {
        not may_come_next(faces, stock, shot, ids, next)
      }
    }
  }
}

// The gap's faces keep every rule but the limit on its own step, whose size it gives.
pub spec fn is_real(gap: Gap, faces: [Face], stock: Stock, shot: Shot) -> Bool {
  keeps_rules_so_far(faces, stock, shot, gap.lead_in)
    and may_come_next(faces, stock, shot, gap.lead_in, gap.next)
    and gap.size == step(faces[gap.lead_in[gap.lead_in.size - 1]].pose, faces[gap.next].pose)
}

// No other choice of faces gets onto the gap's frame by a smaller step.
pub spec fn is_smallest(gap: Gap, faces: [Face], stock: Stock, shot: Shot) -> Bool {
  every ids: List<Int> {
    every next in 0..faces.size {
      if keeps_rules_so_far(faces, stock, shot, ids)
          and ids.size == gap.lead_in.size
          and may_come_next(faces, stock, shot, ids, next) {
        gap.size <= step(faces[ids[ids.size - 1]].pose, faces[next].pose)
      }
    }
  }
}

// This is none if the shot has a sequence.
pub fn find(faces: [Face], stock: Stock, shot: Shot) -> Blockage? {
  require shot.is_in(faces)

  claim never panics
  claim terminates
  claim (result is none) == any ids: List<Int> { keeps_rules(faces, stock, shot, ids) }
  claim if result is some(blockage) { is_true_of(blockage, faces, stock, shot) }

  // Nothing that keeps the rules gets across the step that's shown as blocking.
  claim if result is some(:gap(gap)) {
    every ids: List<Int> {
      if keeps_rules_so_far(faces, stock, shot, ids) { ids.size <= gap.lead_in.size }
    }
  }

  if in_the_request(faces, stock, shot) is some(blockage) { return blockage }
  steps = Steps(faces, shot.step_limit)
  frame = feasibility.frames_filled(steps, stock, shot)
  if frame == shot.frames { return none }

  // The first frame can always be filled. So can a free one, by holding the face before it.
  prove keeps_rules_so_far(faces, stock, shot, [shot.start])
  prove every opening: List<Int> {
    if keeps_rules_so_far(faces, stock, shot, opening) and opening.size == frame {
      if frame == shot.frames - 1 {
        may_come_next(faces, stock, shot, opening, shot.end)
      } else {
        if shot.pin_on(frame) is some(pinned) {
          may_come_next(faces, stock, shot, opening, pinned)
        } else {
          shot.mouth_on(frame) is not none
        }
      }
    }
  } by {
    a_small_step_gets_further(faces, stock, shot, opening, opening[frame - 1])
  }

  if smallest_gap(steps, stock, shot, frame) is some(gap) {
    proof a_small_step_gets_further(faces, stock, shot, gap.lead_in, gap.next)
    return :gap(gap)
  }

  // A frame that's free can always hold the face before it. The end and the pins were checked
  // above.
  :no_such_mouth(frame, shot.mouth_on(frame) else panic("a free frame is never blocked"))
}

// The blockages that need no search, and that no choice of in-betweens would get round.
fn in_the_request(faces: [Face], stock: Stock, shot: Shot) -> Blockage? {
  require shot.is_in(faces)
  claim result is not some(:gap(_) | :no_such_mouth(_, _))
  claim if result is some(blockage) { is_true_of(blockage, faces, stock, shot) }
  claim if result is none {
    every frame, mouth in shot.mouths {
      frame < shot.frames
        and (if frame == 0 { faces[shot.start].pose.mouth() == mouth })
        and (if frame == shot.frames - 1 { faces[shot.end].pose.mouth() == mouth })
    }
  }

  claim if result is none {
    not stock.is_out(shot.start)
      and not stock.is_out(shot.end)
      and not stock.clashes(faces[shot.start].batch, faces[shot.end].batch)
  }

  claim if result is none {
    every frame, id in shot.pins { is_sound(frame, id, faces, stock, shot) }
  }

  for (frame, id) in [(0, shot.start), (shot.frames - 1, shot.end)] {
    if stock.out_on(id) is some(set) { return :face_out(frame, id, set) }
    mouth = shot.mouth_on(frame) else continue
    if faces[id].pose.mouth() != mouth { return :wrong_mouth(frame, mouth) }
  }

  if stock.clashes(faces[shot.start].batch, faces[shot.end].batch) { return :ends_clash }
  first_bad_frame(faces, stock, shot)
}

// The first mouth that's past the end, or pin that can't be had.
fn first_bad_frame(faces: [Face], stock: Stock, shot: Shot) -> Blockage? {
  require shot.is_in(faces)
  claim if result is some(blockage) {
    blockage is :mouth_past_end(_, _) | :bad_pin(_, _, _)
      and is_true_of(blockage, faces, stock, shot)
  } else {
    (every frame, _ in shot.mouths { frame < shot.frames })
      and every frame, id in shot.pins { is_sound(frame, id, faces, stock, shot) }
  }

  for frame in 0..most_frames {
    invariant every done, _ in shot.mouths { done >= frame or done < shot.frames }
    invariant every done, id in shot.pins {
      done >= frame or is_sound(done, id, faces, stock, shot)
    }

    if frame >= shot.frames and shot.mouth_on(frame) is some(mouth) {
      return :mouth_past_end(frame, mouth)
    }

    id = shot.pin_on(frame) else continue
    if fault_of(frame, id, faces, stock, shot) is some(fault) { return :bad_pin(frame, id, fault) }
  }

  none
}

fn fault_of(frame: Frame, id: FaceId, faces: [Face], stock: Stock, shot: Shot) -> PinFault? {
  require shot.is_in(faces) and id < faces.size
  claim if result is some(fault) {
    is_fault_of(fault, frame, id, faces, stock, shot)
  } else {
    is_sound(frame, id, faces, stock, shot)
  }

  (face, last) = (faces[id], shot.frames - 1)
  if frame > last { return :past_end }
  if (frame == 0 and id != shot.start) or (frame == last and id != shot.end) { return :on_an_end }
  if stock.out_on(id) is some(set) { return :out(set) }
  if shot.mouth_on(frame) is some(mouth) and face.pose.mouth() != mouth { return :lacks(mouth) }
  if stock.clashes(face.batch, faces[shot.start].batch) { return :clash(0, shot.start) }
  if stock.clashes(face.batch, faces[shot.end].batch) { return :clash(last, shot.end) }
  for earlier in 1..frame {
    other = shot.pin_on(earlier) else continue
    if stock.clashes(face.batch, faces[other].batch) { return :clash(earlier, other) }
  }

  none
}

fn smallest_gap(steps: Steps, stock: Stock, shot: Shot, frame: Int) -> Gap? {
  require shot.is_in(steps.faces)
  require steps.limit == shot.step_limit and 0 < frame < shot.frames
  claim if result is some(gap) {
    gap.lead_in.size == frame
      and is_real(gap, steps.faces, stock, shot)
      and is_smallest(gap, steps.faces, stock, shot)
  } else {
    has_no_face(steps.faces, stock, shot, frame)
  }

  aims = guide.aims(steps.faces, shot, :together)
  choices = feasibility.palettes(steps.faces, stock, shot)
  var smallest: Gap? = none
  for at, paints in choices {
    invariant if smallest is some(gap) {
      gap.lead_in.size == frame and is_real(gap, steps.faces, stock, shot)
    }

    // No palette that has been tried allows a smaller step.
    invariant every done in choices[..at] {
      is_unbeaten(smallest?.size, done, steps, stock, shot, frame)
    }

    gap = gap_in(paints, steps, stock, shot, aims, frame) else continue
    if smallest is some(earlier) and earlier.size <= gap.size { continue }
    smallest = gap
  }

  proof unbeaten_in_every_palette(smallest?.size, choices, steps, stock, shot, frame)
  smallest
}

fn gap_in(
  paints: Palette,
  steps: Steps,
  stock: Stock,
  shot: Shot,
  aims: [Aim],
  frame: Int,
) -> Gap? {
  require shot.is_in(steps.faces)
  require steps.limit == shot.step_limit and 0 < frame < shot.frames
  require aims.size == shot.frames
  claim never panics
  proved require feasibility.is_worth_searching(paints, steps.faces, stock, shot)
  claim if result is some(gap) {
    gap.lead_in.size == frame and is_real(gap, steps.faces, stock, shot)
  }

  claim is_unbeaten(result?.size, paints, steps, stock, shot, frame)

  faces = steps.faces
  stages = search.stages(faces, stock, shot, paints, aims)
  proof search.routes_are_openings(stages, steps, stock, shot, paints, [])
  targets = List.filled_by(faces.size, id => id).filter(id => stages[frame].tolls[id] is not none)
  prove every id in 0..faces.size {
    targets.has(id) == feasibility.fits(faces, stock, shot, paints, frame, id)
  }

  if targets.is_empty() { return none }
  nearest = faces.map(face => closest(faces, targets, face))
  distances = List.filled_by(faces.size, id => step(faces[id].pose, faces[nearest[id]].pose))
  lead_in = route.best_route_toward(steps.links, stages[..frame], distances).nodes
  prove every ids: List<Int> {
    if ids.size <= frame {
      route.is_route(steps.links, stages[..frame], ids)
        == feasibility.is_opening(steps, stock, shot, paints, ids)
    }
  } by {
    prove route.is_route(steps.links, stages[..frame], ids)
      == route.is_route(steps.links, stages, ids)
  }

  if lead_in.size != frame { return none }
  proof feasibility.openings_keep_rules(steps, stock, shot, paints, lead_in)
  last = lead_in[frame - 1]
  Gap { lead_in, next: nearest[last], size: distances[last] }
}

fn closest(faces: [Face], targets: [Int], face: Face) -> Int {
  claim targets.has(result)
  claim every id in targets {
    step(face.pose, faces[result].pose) <= step(face.pose, faces[id].pose)
  }

  targets.min_by(id => step(face.pose, faces[id].pose)) else panic("there's a target")
}
