// The page's state: what has been asked for, what the workshop has, and what the search found.
import storage
import ./blockage { Blockage }
import ./examples { Example }
import ./face { Face, Mouth }
import ./guide { Style }
import ./library { FaceId }
import ./search { Sequence }
import ./shot { Frame, FrameCount, Shot, StepLimit }
import ./stock { Stock }

live saved_shot = storage.slot("shot", Example.good_news.shot())
live saved_stock = storage.slot("stock", stock.opening_stock())

var preferred_style = Style.together

pub live shot: Shot = @saved_shot.value
pub live stock: Stock = @saved_stock.value

// These follow the shot and the stock, so a sequence is never shown once it would break a rule.
pub live sequences = search.sequences(library.faces, @stock, @shot)

pub live chosen: Sequence? =
  @sequences.first_where(it => it.style == @preferred_style) else @sequences.first()

pub live blocked: Blockage? = if @sequences.is_empty() {
  blockage.find(library.faces, @stock, @shot)
} else {
  none
}

// The face on each frame, which is none where a blocked shot has none to show.
pub live cells: List<Int?> = List.filled_by(@shot.frames, frame => {
  if @blocked is some(blocked) { blocked.face_on(frame, @shot) } else { @chosen?.ids.get(frame) }
})

pub fn face_on(frame: Int) -> Face? { library.faces[try try @cells.get(frame)] }

pub fn choose(style: Style) { @preferred_style = style }

pub fn set_shot(shot: Shot) { @saved_shot.set(shot) }
pub fn set_start(start: FaceId) { set_shot(Shot { ..@shot, start }) }
pub fn set_end(end: FaceId) { set_shot(Shot { ..@shot, end }) }
pub fn set_frames(frames: FrameCount) { set_shot(Shot { ..@shot, frames }) }
pub fn set_step_limit(step_limit: StepLimit) { set_shot(Shot { ..@shot, step_limit }) }

pub fn set_mouth(frame: Frame, mouth: Mouth?) {
  @saved_shot.change(shot => shot.set_mouth(frame, mouth))
}
