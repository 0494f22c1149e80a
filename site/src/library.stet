// The shelf, as it's saved in the browser, and the book that this tab has open.
import storage
import ./rules/shelf { Shelf }

live store = storage.slot("character-web", Shelf())

var open_id = @store.value.last_opened

pub live book = @store.value.book(@open_id)

pub fn set_watched(watched: Size) {
  id = @book.id
  @store.change(shelf => shelf.set_watched(id, watched))
}
