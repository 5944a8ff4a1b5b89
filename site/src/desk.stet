// The page's state: what has been asked for, what the workshop has, and what the search found.
import widgets/toasts
import ./blockage { Blockage }
import ./examples { Example }
import ./face { Batch, Face, Mouth }
import ./guide { Style }
import ./library { FaceId }
import ./saved
import ./search { Sequence }
import ./shot { Frame, FrameCount, Shot, StepLimit }
import ./stock { FilmSet, Stock }
import ./undo

pub live shot: Shot = saved.shot.value
pub live stock: Stock = saved.stock.value
pub live fetched: List<Int> = saved.errand.value.fetched

// These follow the shot and the stock, so a sequence is never shown once it would break a rule.
pub live sequences = search.sequences(library.faces, @stock, @shot)

pub live chosen: Sequence? =
  @sequences.first_where(it => it.style == saved.errand.value.style) else @sequences.first()

pub live blocked: Blockage? = if @sequences.is_empty() {
  blockage.find(library.faces, @stock, @shot)
} else {
  none
}

// The face on each frame, which is none where a blocked shot has none to show.
pub live cells: List<Int?> = List.filled_by(@shot.frames, frame => {
  if @blocked is some(blocked) { blocked.face_on(frame, @shot) } else { @chosen?.ids.get(frame) }
})

pub fn face_on(frame: Int) -> Face? { library.faces[try try @cells.get(frame)] }

pub fn choose(style: Style) { saved.errand.change(errand => errand.style = style) }

// Changes the shot as part of the same errand, so the ticks stay.
pub fn adjust_shot(shot: Shot) { saved.shot.set(shot) }

pub fn set_frames(frames: FrameCount) { adjust_shot(@shot.with_frames(frames)) }
pub fn set_step_limit(step_limit: StepLimit) { adjust_shot(@shot.with_step_limit(step_limit)) }

// Takes the place of the shot with the same one at another length.
pub fn set_retimed(retimed: Shot) { replace_shot(retimed, :retiming) }

pub fn set_mouth(frame: Frame, mouth: Mouth?) {
  saved.shot.change(shot => shot.set_mouth(frame, mouth))
}

pub fn set_pin(frame: Frame, id: FaceId?) { saved.shot.change(shot => shot.set_pin(frame, id)) }

pub fn pin_up_to(last: Frame) {
  shown = @cells.map(cell => cell.map(id => FaceId(id)))
  saved.shot.change(shot => shot.pin_up_to(last, shown))
}

pub fn unpin_all() { replace_shot(Shot { ..@shot, pins: Map() }, :unpinning_all) }

pub fn set_start(start: FaceId) { set_ends(Shot { ..@shot, start }) }
pub fn set_end(end: FaceId) { set_ends(Shot { ..@shot, end }) }

fn set_ends(shot: Shot) {
  if shot != @shot { replace_shot(shot, :another_end) }
}

// The example that's already open is saved too, in case it's standing in for a shot that couldn't
// be read.
pub fn open_example(example: Example) { replace_shot(example.shot(), :example) }

// Makes a change that can cost her some work, so undo.stet decides whether to offer Undo.
fn replace_shot(shot: Shot, cause: undo.Cause) {
  if shot != @shot { undo.prepare(cause, shot) }

  // Other ends mean another errand.
  if (shot.start, shot.end) != (@shot.start, @shot.end) { set_fetched(copy @fetched, false) }
  saved.shot.set(shot)
}

pub fn set_fetched(ids: [Int], is_fetched: Bool) {
  saved.errand.change(errand => errand.set_fetched(ids, is_fetched))
}

pub fn mark(a: Batch, b: Batch, is_mismatched: Bool) {
  saved.stock.change(stock => stock.mark(a, b, is_mismatched))
}

pub fn dismiss_unread() {
  seen = copy @stock.unread
  saved.stock.change(stock => stock.unread.retain(entry => not seen.has(entry)))
}

// Sends faces to a set, or with none puts them back in their boxes, and offers to undo that.
pub action move_faces(ids: List<FaceId>, destination: FilmSet?) {
  // Only the latest move can be undone. Out of order, one Undo would bring back what another undid.
  restart if running

  before = copy @stock
  saved.stock.change(stock => stock.move(ids, destination))
  subject = if ids is [id] { "Face {library.code(id)} is" } else { "{ids.size} faces are" }
  place = if destination is some(set) { "out on the {set.label}" } else { "back in the library" }
  if await toasts.show_with_button("{subject} {place}.", "Undo") {
    saved.stock.change(stock => stock.undo_move(ids, destination, before))
  }
}
