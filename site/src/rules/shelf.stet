// The guides that this browser keeps, each with a bookmark of how far its reader has watched.
import json { Json }
import ./guide { Change, Guide, Refusal }
import ./sample

pub data Book { key id: Int, guide: Guide, watched: Size = 0 }

pub type Books = List<Book> where not it.is_empty()

pub data Shelf { books: Books, last_opened: Int, next_id: Int }

pub Shelf is Json

pub fn Shelf.new() -> Shelf {
  Shelf { books: [Book { id: 1, guide: sample.saltlight, watched: 1 }], last_opened: 1, next_id: 2 }
}

// Another tab may have removed the book, and then the first one stands in for it.
pub fn Shelf.book(self, id: Int) -> Book { @books.first_where(it => it.id == id) else @books[0] }

// Returns the new book's id.
pub fn Shelf.add(edit self, guide: Guide, watched: Size) -> Int {
  @books.push(Book { id: @next_id, guide, watched })
  @next_id += 1
  @next_id - 1
}

// The shelf is never empty, so the sample comes back when the last book goes. Returns the id of a
// book that's left.
pub fn Shelf.remove(edit self, id: Int) -> Int {
  if @books.all(it => it.id == id) { _ = @add(sample.saltlight, 1) }
  @books = @books.filter(it => it.id != id)
  @books[0].id
}

pub fn Shelf.set_watched(edit self, id: Int, watched: Size) {
  for edit book in @books {
    if book.id == id { book.watched = watched }
  }
}

pub fn Shelf.replace_guide(edit self, id: Int, guide: Guide) {
  for edit book in @books {
    if book.id == id { book.guide = guide }
  }
}

// Returns the guide as it was.
pub fn Shelf.change(edit self, id: Int, change: Change) -> Guide fails Refusal {
  before = copy (@books.first_where(it => it.id == id) else fail Refusal.gone).guide
  @replace_guide(id, before.changed(change))
  before
}

// What may be shown of a book that isn't open.
pub data Spine { key id: Int, title: Text, watched: Size, episode_count: Size }

pub fn Book.spine(self) -> Spine {
  episode_count = @guide.episodes.size
  Spine { id: @id, title: @guide.title, watched: @episode_shown(none), episode_count }
}

// The episode to show, for a visitor who may have gone back to an earlier one.
pub fn Book.episode_shown(self, rewound_to: Size?) -> Size {
  claim result <= @watched and result <= @guide.episodes.size
  claim if rewound_to is none { result == @watched or result == @guide.episodes.size }

  min(rewound_to else @watched, min(@watched, @guide.episodes.size))
}
