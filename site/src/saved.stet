// What's saved in this browser. Every tab shares it.
import json { Json }
import storage
import ./examples { Example }
import ./guide { Style }
import ./saved_marks
import ./stock { Stock }

// Her trip to the library: the sequence that she has chosen, and the faces that she has ticked off.
pub data Errand {
  style: Style = :together,
  // Ticks are kept by face, so a box loses its tick if a new sequence needs another face from it.
  fetched: List<Int> = [],
}

Errand is Json

pub fn Errand.set_fetched(edit self, ids: [Int], is_fetched: Bool) {
  @fetched.retain(id => not ids.has(id))
  if is_fetched { @fetched.extend(ids) }
}

// Earlier versions of the page saved here. Each value stands in until it's next changed.
live earlier_shot = storage.slot("shot", Example.good_news.shot())
live earlier_stock = storage.slot("stock", stock.opening_stock(), from_text: read_marks)
live earlier_errand = storage.slot("errand", Errand {})

// In any other area, a browser that's killed can lose the last minute of changes.
pub live shot = storage.slot("shot", @earlier_shot.value, area: :unsent)
pub live stock = storage.slot("stock", @earlier_stock.value, from_text: read_marks, area: :unsent)
pub live errand = storage.slot("errand", @earlier_errand.value, area: :unsent)

pub live is_shot_unreadable =
  @shot.is_unreadable or (@shot.found is none and @earlier_shot.is_unreadable)

// This is never none, since the slot would then drop every mark for the opening ones.
fn read_marks(text: Str) -> Stock? { saved_marks.read(text) }
