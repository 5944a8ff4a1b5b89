// Puts a blockage, the changes that would get round it, and a refused retiming into words.
import ./blockage { Blockage, PinFault }
import ./change { Change }
import ./expressions { name_of }
import ./face { millimetres }
import ./library
import ./retiming { Snag, landing }
import ./shot { FrameCount, Shot, most_frames }

pub fn headline(blocked: Blockage, shot: Shot) -> Text {
  frame = blocked.frame(shot) + 1
  if blocked is :gap(_) {
    "Blocked between frames {frame - 1} and {frame}"
  } else {
    "Blocked at frame {frame}"
  }
}

pub fn explanation(blocked: Blockage, shot: Shot) -> Text {
  match blocked {
    :face_out(frame, id, set) =>
      "The {end_word(frame)} face, {name_of(id)}, is out on the {set.label}."
    :ends_clash => {
      (first, last) = (library.faces[shot.start].batch, library.faces[shot.end].batch)
      "The starting face is in {first.label} paint and the ending face is in {last.label}, which are marked as mismatched."
    }
    :mouth_past_end(frame, mouth) =>
      "{mouth.label} is required on frame {frame + 1}, but the shot ends on frame {shot.frames}."
    :wrong_mouth(frame, mouth) => {
      actual = library.faces[if frame == 0 { shot.start } else { shot.end }].pose.mouth()
      "{mouth.label} is required here, but the {end_word(frame)} face's mouth is {actual.label}."
    }
    :no_such_mouth(_, mouth) => "Every {mouth.label} face is out on a set, or is in paint that doesn't match the rest of the shot."
    :bad_pin(frame, id, fault) => pin_explanation(frame, id, fault, shot)
    :gap(gap) => {
      frame = gap.lead_in.size
      goal = if frame < shot.frames - 1 and shot.pin_on(frame) is some(id) {
        "the pinned face, {name_of(id)}"
      } else if frame < shot.frames - 1 and shot.mouth_on(frame) is some(mouth) {
        "the nearest usable {mouth.label}"
      } else {
        "the ending face"
      }

      "By frame {frame}, the closest that Wren can get is still {millimetres(gap.size)} mm from {goal}. Your largest step is {millimetres(shot.step_limit)} mm."
    }
  }
}

fn pin_explanation(frame: Int, id: Int, fault: PinFault, shot: Shot) -> Text {
  (name, face) = (name_of(id), library.faces[id])
  match fault {
    :past_end => "{name} is pinned on frame {frame + 1}, but the shot ends on frame {shot.frames}."
    :on_an_end => {
      end = if frame == 0 { shot.start } else { shot.end }
      "{name} is pinned on frame {frame + 1}, but that's the frame of the {end_word(frame)} face, {name_of(end)}."
    }
    :out(set) => "The pinned face, {name}, is out on the {set.label}."
    :lacks(mouth) => "{mouth.label} is required here, but the pinned face is {name}, whose mouth is {face.pose.mouth().label}."
    :clash(other_frame, other) => {
      place = if 0 < other_frame < shot.frames - 1 {
        "the face pinned on frame {other_frame + 1}"
      } else {
        "the {end_word(other_frame)} face"
      }

      "The pinned face, {name}, is in {face.batch.label} paint and {place}, {name_of(other)}, is in {library.faces[other].batch.label}, which are marked as mismatched."
    }
  }
}

fn end_word(frame: Int) -> Str {
  if frame == 0 { "starting" } else { "ending" }
}

pub fn label(change: Change, shot: Shot) -> Text {
  match change {
    :more_room(frames, limit) if limit == shot.step_limit => "Use {frames} frames"
    :more_room(frames, limit) if frames == shot.frames => allow_steps(limit)
    :more_room(frames, limit) => "Use {frames} frames, and steps of {millimetres(limit)} mm"
    :move_mouth(_, to, mouth) => "Move {mouth.label} to frame {to + 1}"
    :drop_mouth(frame, mouth) => "Drop {mouth.label} from frame {frame + 1}"
    :start_on(id) => "Start on a lookalike, {name_of(id)}"
    :end_on(id) => "End on a lookalike, {name_of(id)}"
    :move_pin(_, to, _) => "Move the pin to frame {to + 1}"
    :repin(_, id) => "Pin a lookalike, {name_of(id)}"
    :unpin(frame) => "Unpin frame {frame + 1}"
  }
}

pub fn allow_steps(limit: Int) -> Text { "Allow steps of {millimetres(limit)} mm" }

// Why a shot can't be retimed to this many frames. `noun` is "pin" or "mouth".
pub fn refusal(noun: Str, snag: Snag, shot: Shot, frames: FrameCount) -> Text {
  match snag {
    :crowded(earlier, later) => {
      shared = landing(later, shot.frames, frames)
      "The {noun}s on frames {earlier + 1} and {later + 1} would both land on frame {shared + 1}, and one would be lost. Try more frames, or remove one of them first."
    }
    :too_late(frame) => "The {noun} on frame {frame + 1} is past the end of the shot, and would land beyond frame {most_frames}. Try fewer frames, or remove it first."
  }
}
