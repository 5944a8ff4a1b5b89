// The rules that every sequence has to keep. The search is proved against these, and they're never
// built into the page. In each, `ids` has the id of the face on each frame.
import ./face { Face, Mouth, step }
import ./shot { FrameCount, Shot }
import ./stock { Stock }
import ./stretch { Stretch, stretches }

pub spec fn keeps_rules(faces: [Face], stock: Stock, shot: Shot, ids: [Int]) -> Bool {
  ids.size == shot.frames
    and (every frame, _ in shot.mouths { frame < ids.size })
    and (every frame, _ in shot.pins { frame < ids.size })
    and keeps_rules_so_far(faces, stock, shot, ids)
}

// Whether these could be a sequence's first frames.
pub spec fn keeps_rules_so_far(faces: [Face], stock: Stock, shot: Shot, ids: [Int]) -> Bool {
  ids.size <= shot.frames
    and shot.is_in(faces)
    and (every id in ids { 0 <= id < faces.size })
    and (if ids.size > 0 { ids[0] == shot.start })
    and (if ids.size == shot.frames { ids[ids.size - 1] == shot.end })
    and (every frame, mouth in shot.mouths {
      if frame < ids.size { faces[ids[frame]].pose.mouth() == mouth }
    })
    and (every frame, pinned in shot.pins {
      if frame < ids.size { ids[frame] == pinned }
    })
    and (every id in ids { not stock.is_out(id) })
    and (every a in ids {
      every b in ids { not stock.clashes(faces[a].batch, faces[b].batch) }
    })
    and (every id in ids { suits_what_must_come(faces, stock, shot, id) })
    and (if ids.size > 0 {
      every _, pinned in shot.pins { suits_what_must_come(faces, stock, shot, pinned) }
    })
    and steps_within(faces, ids, shot.step_limit)
}

// Whether a face could go on the frame after these, if the size of that step didn't matter.
pub spec fn may_come_next(faces: [Face], stock: Stock, shot: Shot, ids: [Int], next: Int) -> Bool {
  0 <= next < faces.size
    and 0 < ids.size < shot.frames
    and (if ids.size == shot.frames - 1 { next == shot.end })
    and (every frame, mouth in shot.mouths {
      if frame == ids.size { faces[next].pose.mouth() == mouth }
    })
    and (every frame, pinned in shot.pins {
      if frame == ids.size { next == pinned }
    })
    and not stock.is_out(next)
    and suits_what_must_come(faces, stock, shot, next)
    and (every id in ids { not stock.clashes(faces[next].batch, faces[id].batch) })
}

// Whether a face's paint goes with that of the ending face, and of every pin.
pub spec fn suits_what_must_come(faces: [Face], stock: Stock, shot: Shot, id: Int) -> Bool {
  not stock.clashes(faces[id].batch, faces[shot.end].batch)
    and every _, pinned in shot.pins { not stock.clashes(faces[id].batch, faces[pinned].batch) }
}

pub spec fn is_step_within(faces: [Face], from: Int, to: Int, limit: Int) -> Bool {
  0 <= from < faces.size
    and 0 <= to < faces.size
    and step(faces[from].pose, faces[to].pose) <= limit
}

pub spec fn steps_within(faces: [Face], ids: [Int], limit: Int) -> Bool {
  every frame in 1..ids.size { is_step_within(faces, ids[frame - 1], ids[frame], limit) }
}

pub spec fn stretch_within(faces: [Face], stretch: Stretch, ids: [Int], limit: Int) -> Bool {
  every frame in 1..ids.size {
    if stretch.from < frame <= stretch.to {
      is_step_within(faces, ids[frame - 1], ids[frame], limit)
    }
  }
}

// Whether two sequences have the same faces on all but one stretch's in-betweens.
pub spec fn differ_only_in(stretch: Stretch, ids: [Int], others: [Int]) -> Bool {
  ids.size == others.size
    and every frame, id in ids { stretch.from < frame < stretch.to or others[frame] == id }
}

// Whether a face that's on two frames is held in between, wherever the shot lets it be. So a
// stretch from a face to itself holds it, unless a mouth that it lacks is required there.
pub spec fn never_flickers(faces: [Face], shot: Shot, ids: [Int]) -> Bool {
  every last, id in ids {
    every first in 0..last {
      if ids[first] == id and could_hold(faces, shot, id, first, last) {
        every frame in first..last { ids[frame] == id }
      }
    }
  }
}

// Whether no frame between these two is pinned to another face, or requires a mouth that this one
// lacks.
pub spec fn could_hold(faces: [Face], shot: Shot, id: Int, first: Int, last: Int) -> Bool {
  (every frame, pinned in shot.pins {
    if first < frame < last { pinned == id }
  })
    and every frame, mouth in shot.mouths {
      if first < frame < last { faces[id].pose.mouth() == mouth }
    }
}

// Whether every stretch is on its own course.
pub spec fn is_on_course(faces: [Face], shot: Shot, ids: [Int]) -> Bool {
  every stretch in stretches(shot) { keeps_course(faces, shot, stretch, ids) }
}

pub spec fn off_course_count(faces: [Face], shot: Shot, ids: [Int]) -> Int {
  stretches(shot).count(stretch => not keeps_course(faces, shot, stretch, ids))
}

pub spec fn keeps_course(faces: [Face], shot: Shot, stretch: Stretch, ids: [Int]) -> Bool {
  every frame, id in ids {
    if stretch.from <= frame <= stretch.to { is_in_course(faces, shot, stretch, id) }
  }
}

// Whether one face is on a stretch's course.
pub spec fn is_in_course(faces: [Face], shot: Shot, stretch: Stretch, id: Int) -> Bool {
  if not (0 <= id < faces.size and stretch.is_in(faces)) { return false }
  (pose, start, end) = (faces[id].pose, faces[stretch.start].pose, faces[stretch.end].pose)
  is_in_span(pose.jaw, :jaw, start.jaw, end.jaw, shot, stretch)
    and is_in_span(pose.lip_width, :lip_width, start.lip_width, end.lip_width, shot, stretch)
    and is_on_the_way(pose.lip_curl, start.lip_curl, end.lip_curl)
    and is_on_the_way(pose.brow_lift, start.brow_lift, end.brow_lift)
    and is_on_the_way(pose.brow_tilt, start.brow_tilt, end.brow_tilt)
}

pub spec fn can_stay_on_course(faces: [Face], stock: Stock, shot: Shot) -> Bool {
  any ids: List<Int> {
    keeps_rules(faces, stock, shot, ids) and is_on_course(faces, shot, ids)
  }
}

// Whether a measurement lies between the two ends' values, or at most 1.0 mm outside them.
spec fn is_on_the_way(value: Int, start: Int, end: Int) -> Bool {
  start - 10 <= value <= end + 10 or end - 10 <= value <= start + 10
}

// The same, for a span that also takes in each mouth that's required between the stretch's two
// faces.
spec fn is_in_span(
  value: Int,
  part: MouthPart,
  start: Int,
  end: Int,
  shot: Shot,
  stretch: Stretch,
) -> Bool {
  (value >= min(start, end) - 10 or any frame, mouth in shot.mouths {
    stretch.from < frame < stretch.to and value >= called_for(mouth, part) - 10
  })
    and (value <= max(start, end) + 10 or any frame, mouth in shot.mouths {
      stretch.from < frame < stretch.to and value <= called_for(mouth, part) + 10
    })
}

pub type MouthPart = jaw | lip_width

// The jaw and the width of the lips that a required mouth makes room for.
pub spec fn called_for(mouth: Mouth, part: MouthPart) -> Int {
  (jaw, lip_width) = match mouth {
    :mm => (0, 185)
    :ff => (14, 185)
    :ee => (26, 215)
    :eh => (40, 190)
    :ah => (72, 195)
    :oh => (60, 155)
    :oo => (26, 152)
  }

  if part == :jaw { jaw } else { lip_width }
}

// Any sequence for a shot, played backward, is one for the reversed shot.
pub proof fn reversing_loses_no_sequence(
  faces: [Face],
  stock: Stock,
  shot: Shot,
  ids: [Int],
  backward: [Int],
) {
  require keeps_rules(faces, stock, shot, ids) and backward.size == ids.size
  require every frame, id in backward { id == ids[ids.size - 1 - frame] }
  claim keeps_rules(faces, stock, shot.reversed(), backward)

  turned = shot.reversed()
  prove every frame, mouth in turned.mouths {
    turned.mouth_on(frame) == mouth
      and frame < ids.size
      and shot.mouths.get(ids.size - 1 - frame) == mouth
  }

  prove every frame, pinned in turned.pins {
    turned.pin_on(frame) == pinned
      and frame < ids.size
      and shot.pins.get(ids.size - 1 - frame) == pinned
  }

  prove every frame in 1..ids.size {
    step(faces[ids[ids.size - 1 - frame]].pose, faces[ids[ids.size - frame]].pose)
      <= shot.step_limit
  }
}

// Shortening a shot can't lose a required mouth or a pin: a sequence for the shorter shot still has
// it.
pub proof fn shortening_loses_nothing(
  faces: [Face],
  stock: Stock,
  shot: Shot,
  frames: FrameCount,
  ids: [Int],
) {
  require keeps_rules(faces, stock, shot.with_frames(frames), ids)
  claim every frame, mouth in shot.mouths {
    frame < ids.size and faces[ids[frame]].pose.mouth() == mouth
  }

  claim every frame, pinned in shot.pins { frame < ids.size and ids[frame] == pinned }
}
