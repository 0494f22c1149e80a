// The shelf, as it's saved in the browser, and the book that this tab has open.
import storage
import ./rules/guide { Change, Guide, Refusal }
import ./rules/shelf { Shelf }

live store = storage.slot("character-web", Shelf())

var open_id = @store.value.last_opened

pub live book = @store.value.book(@open_id)

pub fn set_watched(watched: Size) {
  id = @book.id
  @store.change(shelf => shelf.set_watched(id, watched))
}

// Changes the open guide as it's saved now, and returns it as it was.
pub fn change(change: Change) -> Guide fails Refusal {
  id = @book.id
  @store.change(shelf => shelf.change(id, change))
}

pub fn replace_guide(guide: Guide) {
  id = @book.id
  @store.change(shelf => shelf.replace_guide(id, guide))
}
