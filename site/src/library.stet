// The shelf, as it's saved in the browser, and the book that this tab has open.
import ./rules/entries { Episode }
import ./rules/guide { Change, Guide, Refusal }
import ./rules/shelf { Spine }
import ./saving

var open_id = saving.shelf.last_opened

// This has the whole guide, so package.stet says who may read it. The others get its spine.
pub live book = saving.shelf.book(@open_id)
pub live spine = @book.spine()
pub live spines = saving.shelf.books.map(it => it.spine())
pub live is_unsaved = saving.has_failed

// What couldn't be read. It may have any guide's spoilers, so package.stet limits this too.
pub live unread = saving.unread

pub fn discard(texts: [Text]) { saving.discard(texts) }

pub fn find_copy(guide: Guide) -> Int? {
  saving.shelf.books.first_where(it => it.guide == guide)?.id
}

pub fn find_namesake(guide: Guide) -> Spine? {
  saving.shelf.book(try saving.shelf.namesake(guide.title)).spine()
}

pub fn open(id: Int) {
  @open_id = id
  saving.change(shelf => shelf.open(id))
}

// These three return the id of the book that has the guide.
pub fn receive(guide: Guide) -> Int { saving.change(shelf => shelf.receive(guide)) }

pub fn receive_instead_of(id: Int, guide: Guide) -> Int {
  saving.change(shelf => shelf.receive_instead_of(id, guide))
}

pub fn start(title: Str, episode_count: Episode) -> Int {
  saving.change(shelf => shelf.start(title, episode_count))
}

// Returns the id of a book that's left.
pub fn remove(id: Int) -> Int { saving.change(shelf => shelf.remove(id)) }

pub fn set_watched(watched: Size) {
  id = @book.id
  saving.change(shelf => shelf.set_watched(id, watched))
}

// Changes the open guide as it's saved now, and returns it as it was.
pub fn change(change: Change) -> Guide fails Refusal {
  id = @book.id
  saving.change(shelf => shelf.change(id, change))
}

pub fn restore(seen: Guide, restored: Guide) fails Refusal {
  id = @book.id
  saving.change(shelf => shelf.restore(id, seen, restored))
}
