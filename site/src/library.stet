// The shelf, as it's saved in the browser, and the book that this tab has open.
import storage
import ./rules/entries { Episode }
import ./rules/guide { Change, Guide, Refusal }
import ./rules/shelf { Shelf, Spine }

// The slot's own notice shows only once, so the page draws `is_unsaved` instead.
live store = storage.slot("character-web", Shelf(), shows_notice: false)

var open_id = @store.value.last_opened

// This has the whole guide, so package.stet says who may read it. The others get its spine.
pub live book = @store.value.book(@open_id)
pub live spine = @book.spine()
pub live spines = @store.value.books.map(it => it.spine())
pub live is_unreadable = @store.is_unreadable
pub live is_unsaved = @store.has_failed

pub fn find_copy(guide: Guide) -> Int? {
  @store.value.books.first_where(it => it.guide == guide)?.id
}

pub fn find_namesake(guide: Guide) -> Spine? {
  @store.value.book(try @store.value.namesake(guide.title)).spine()
}

pub fn open(id: Int) {
  @open_id = id
  @store.change(shelf => shelf.open(id))
}

// These three return the id of the book that has the guide.
pub fn receive(guide: Guide) -> Int { @store.change(shelf => shelf.receive(guide)) }

pub fn receive_instead_of(id: Int, guide: Guide) -> Int {
  @store.change(shelf => shelf.receive_instead_of(id, guide))
}

pub fn start(title: Str, episode_count: Episode) -> Int {
  @store.change(shelf => shelf.start(title, episode_count))
}

// Returns the id of a book that's left.
pub fn remove(id: Int) -> Int { @store.change(shelf => shelf.remove(id)) }

pub fn set_watched(watched: Size) {
  id = @book.id
  @store.change(shelf => shelf.set_watched(id, watched))
}

// Changes the open guide as it's saved now, and returns it as it was.
pub fn change(change: Change) -> Guide fails Refusal {
  id = @book.id
  @store.change(shelf => shelf.change(id, change))
}

pub fn restore(seen: Guide, restored: Guide) fails Refusal {
  id = @book.id
  @store.change(shelf => shelf.restore(id, seen, restored))
}
