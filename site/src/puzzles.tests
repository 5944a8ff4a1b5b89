// Tiny libraries, and a slow search that tries every sequence, to compare the real one with.
import ./face { Batch, Face, Mouth, Pose }
import ./shot { Shot, StepLimit }
import ./stock { Stock }

const size = 5

pub const notches: List<StepLimit> = [20, 25, 30, 35, 40, 45, 50, 55, 60, 65, 70, 75, 80]

type Id = Int where 0 <= it < size
type Notch = Int where 0 <= it <= 4
type Paint = Int where 0 <= it <= 2
type Shape = Int where 0 <= it <= 2

// The ranges are narrow so that faces are often near each other, and rules often get in the way.
pub data Puzzle {
  looks: [(Notch, Notch, Paint); size],
  start: Id,
  end: Id,
  frames: Int where 3 <= it <= 5,
  limit: Notch,
  mouths: [(Id, Shape)?; 2],
  pins: [(Id, Id)?; 2],
  out: Id?,
  mismatches: [(Paint, Paint)?; 2],
}

pub fn face_with(id: Int, jaw: Int, batch: Batch = :peach, brow_lift: Int = 0) -> Face {
  Face { id, pose: Pose { jaw, lip_width: 190, lip_curl: 0, brow_lift, brow_tilt: 0 }, batch }
}

pub fn Puzzle.faces(self) -> List<Face> {
  List.filled_by(size, id => {
    (jaw, brows, paint) = @looks[id]
    face_with(id, jaw * 15, Batch.all[paint], brow_lift: brows * 5)
  })
}

// The puzzle's shot without its pins, and then with them.
pub fn Puzzle.shots(self) -> List<Shot> {
  var shot = Shot { start: @start, end: @end, frames: @frames, step_limit: 20 + @limit * 5 }
  for wish in @mouths {
    (frame, shape) = wish else continue
    shot.set_mouth(frame, [Mouth.mm, Mouth.ff, Mouth.eh][shape])
  }

  var pinned = copy shot
  for pin in @pins {
    (frame, id) = pin else continue
    pinned.set_pin(frame, id)
  }

  [shot, pinned]
}

pub fn Puzzle.stock(self) -> Stock {
  var stock = Stock {}
  if @out is some(id) { stock.move([id], :kitchen) }
  for pair in @mismatches {
    (a, b) = pair else continue
    stock.mark(Batch.all[a], Batch.all[b], true)
  }

  stock
}

// Every way to fill the first `count` frames.
pub fn openings(faces: [Face], stock: Stock, shot: Shot, count: Int) -> List<List<Int>> {
  var found: List<List<Int>> = [[]]
  for _ in 0..count {
    found = found.flat_map(ids => {
      faces
        .filter(
          face => may_follow(faces, stock, shot, ids, face) and is_near(faces, shot, ids, face)
        )
        .map(face => ids + [face.id])
    })
  }

  found
}

pub fn every_sequence(faces: [Face], stock: Stock, shot: Shot) -> List<List<Int>> {
  if (shot.mouths.keys() + shot.pins.keys()).any(frame => frame >= shot.frames) { return [] }
  openings(faces, stock, shot, shot.frames)
}

// Whether a face could come next, if the size of the step didn't matter.
pub fn may_follow(faces: [Face], stock: Stock, shot: Shot, ids: [Int], face: Face) -> Bool {
  cast = ids + [face.id, shot.end] + shot.pins.values().map(id => Int(id))
  (ids.size > 0 or face.id == shot.start)
    and (ids.size < shot.frames - 1 or face.id == shot.end)
    and (shot.mouths.get(ids.size) else face.pose.mouth()) == face.pose.mouth()
    and (shot.pins.get(ids.size) else face.id) == face.id
    and not stock.out.has(face.id)
    and not cast.any(a => cast.any(b => stock.clashes(faces[a].batch, faces[b].batch)))
}

fn is_near(faces: [Face], shot: Shot, ids: [Int], face: Face) -> Bool {
  before = ids.last() else return true
  distance(faces[before], face) <= shot.step_limit
}

// A puzzle's faces differ only in these two measurements.
pub fn distance(a: Face, b: Face) -> Int {
  (a.pose.jaw - b.pose.jaw).abs() + (a.pose.brow_lift - b.pose.brow_lift).abs()
}

// The first and last frames of each stretch.
pub fn spans(shot: Shot) -> List<(Int, Int)> {
  pinned = shot.pins.keys().map(frame => Int(frame)).filter(frame => 0 < frame < shot.frames - 1)
  keys = [0] + pinned.sorted() + [shot.frames - 1]
  List.filled_by(keys.size - 1, at => (keys[at], keys[at + 1]))
}

pub fn stays_on_course(faces: [Face], shot: Shot, ids: [Int]) -> Bool {
  spans(shot).all(span => span_is_on_course(faces, shot, ids, span))
}

// Whether no measurement is more than 1.0 mm beyond all that's called for. It suits any library.
pub fn span_is_on_course(faces: [Face], shot: Shot, ids: [Int], span: (Int, Int)) -> Bool {
  (from, to) = span
  var called_for = [ids[from], ids[to]].map(id => measurements(faces[id].pose))
  for frame, mouth in shot.mouths {
    if frame <= from or frame >= to { continue }
    jaw = [0, 14, 26, 40, 72, 60, 26][Int(mouth)]
    lip_width = [185, 185, 215, 190, 195, 155, 152][Int(mouth)]
    called_for.push(measurements(Pose { ..faces[ids[from]].pose, jaw, lip_width }))
  }

  for id in ids[from..=to] {
    for at, value in measurements(faces[id].pose) {
      if called_for.all(sizes => value > sizes[at] + 10) { return false }
      if called_for.all(sizes => value < sizes[at] - 10) { return false }
    }
  }

  true
}

fn measurements(pose: Pose) -> List<Int> {
  [pose.jaw, pose.lip_width, pose.lip_curl, pose.brow_lift, pose.brow_tilt]
}

// Whether a sequence returns to a face that it left, though no frame in between ruled it out.
pub fn flickers(faces: [Face], shot: Shot, ids: [Int]) -> Bool {
  for first, id in ids {
    var has_left = false
    for frame in first + 1..ids.size {
      mouth = faces[id].pose.mouth()
      if (shot.pins.get(frame) else id) != id or (shot.mouths.get(frame) else mouth) != mouth {
        break
      }

      if ids[frame] != id { has_left = true } else if has_left { return true }
    }
  }

  false
}
