// Explains why a shot has no sequence.
import ./face { Face, Mouth, step }
import ./guide { Aim }
import ./palette { Palette }
import ./route
import ./rules { keeps_rules, keeps_rules_so_far }
import ./search
import ./shot { Frame, Shot }
import ./stock { FilmSet, Stock }
import ./swaps { Swaps }

pub type Blockage =
  // The starting or the ending face is on another set.
  | face_out(frame: Frame, id: Int, set: FilmSet)
  | ends_clash
  | mouth_past_end(frame: Frame, mouth: Mouth)
  // The starting or the ending face hasn't the mouth that's required on its frame.
  | wrong_mouth(frame: Frame, mouth: Mouth)
  // No face with that mouth is in its box, in paint that the shot could use.
  | no_such_mouth(frame: Frame, mouth: Mouth)
  | gap(Gap)

// A swap that's too large, though no smaller one would get past its frame.
pub data Gap {
  // The faces on the frames before the swap.
  lead_in: List<Int>,
  next: Int,
  size: Int,
}

// The frame that can't be filled.
pub fn Blockage.frame(self, shot: Shot) -> Int {
  match self {
    :face_out(frame, _, _) | :mouth_past_end(frame, _) => frame
    :wrong_mouth(frame, _) | :no_such_mouth(frame, _) => frame
    :ends_clash => shot.frames - 1
    :gap(gap) => gap.lead_in.size
  }
}

// The face to show on a frame of the blocked shot: the two ends, and the way up to a gap and over
// it.
pub fn Blockage.face_on(self, frame: Int, shot: Shot) -> Int? {
  if self is :gap(gap) and (gap.lead_in + [gap.next]).get(frame) is some(id) { return id }
  if frame == 0 { shot.start } else if frame == shot.frames - 1 { shot.end } else { none }
}

// This is none if the shot has a sequence.
pub fn find(faces: [Face], stock: Stock, shot: Shot) -> Blockage? {
  require shot.start < faces.size and shot.end < faces.size

  claim if result is none {
    any ids: List<Int> { keeps_rules(faces, stock, shot, ids) }
  }

  // Nothing that keeps the rules gets across the step that's shown as blocking.
  claim if result is some(:gap(gap)) {
    every ids: List<Int> {
      if keeps_rules_so_far(faces, stock, shot, ids) { ids.size <= gap.lead_in.size }
    }
  }

  if in_the_request(faces, stock, shot) is some(blockage) { return blockage }
  swaps = Swaps(faces, shot.step_limit)
  frame = search.furthest(swaps, stock, shot).size
  if frame == shot.frames { return none }
  if smallest_gap(swaps, stock, shot, frame) is some(gap) { return :gap(gap) }

  // A frame that's free can always hold the face before it, and the ending face was checked above.
  :no_such_mouth(frame, shot.mouth_on(frame) else panic("a free frame is never blocked"))
}

// The blockages that need no search, and that no choice of in-betweens would get round.
fn in_the_request(faces: [Face], stock: Stock, shot: Shot) -> Blockage? {
  claim result is not some(:gap(_))
  claim if result is none {
    every frame, _ in shot.mouths { frame < shot.frames }
  }

  for (frame, id) in [(0, shot.start), (shot.frames - 1, shot.end)] {
    if stock.out_on(id) is some(set) { return :face_out(frame, id, set) }
    mouth = shot.mouth_on(frame) else continue
    if faces[id].pose.mouth() != mouth { return :wrong_mouth(frame, mouth) }
  }

  if stock.clashes(faces[shot.start].batch, faces[shot.end].batch) { return :ends_clash }
  frame = try shot.mouths.keys().filter(frame => frame >= shot.frames).min()
  :mouth_past_end(frame, shot.mouths[frame])
}

fn smallest_gap(swaps: Swaps, stock: Stock, shot: Shot, frame: Int) -> Gap? {
  claim if result is some(gap) { gap.lead_in.size == frame }

  (start, end) = (swaps.faces[shot.start], swaps.faces[shot.end])
  aims = guide.aims(shot, start.pose, end.pose, :together)
  gaps = search.palettes(stock, end)
    .filter_map(paints => gap_in(paints, swaps, stock, shot, aims, frame))
  gaps.min_by(gap => gap.size)
}

fn gap_in(
  paints: Palette,
  swaps: Swaps,
  stock: Stock,
  shot: Shot,
  aims: [Aim],
  frame: Int,
) -> Gap? {
  claim if result is some(gap) { gap.lead_in.size == frame }

  faces = swaps.faces
  stages = search.stages(faces, stock, shot, paints, aims)
  targets = List.filled_by(faces.size, id => id).filter(id => stages[frame].tolls[id] is not none)
  if targets.is_empty() { return none }
  nearest = faces.map(face => closest(faces, targets, face))
  distances = List.filled_by(faces.size, id => step(faces[id].pose, faces[nearest[id]].pose))
  lead_in = route.best_route_toward(swaps.links, stages[..frame], distances).nodes
  if lead_in.size != frame { return none }
  last = lead_in[frame - 1]
  Gap { lead_in, next: nearest[last], size: distances[last] }
}

fn closest(faces: [Face], targets: [Int], face: Face) -> Int {
  targets.min_by(id => step(face.pose, faces[id].pose)) else panic("there's a target")
}
