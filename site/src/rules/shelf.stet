// The guides that this browser keeps, each with a bookmark of how far its reader has watched.
import json { Json }
import ./guide { Change, Guide, Refusal }
import ./sample

pub data Book { key id: Int, guide: Guide, watched: Size = 0 }

pub type Books = List<Book> where not it.is_empty()

pub data Shelf { books: Books, last_opened: Int, next_id: Int }

pub Shelf is Json

pub fn Shelf.new() -> Shelf {
  Shelf { books: [Book { id: 1, guide: sample.saltlight, watched: 1 }], last_opened: 1, next_id: 2 }
}

// Another tab may have removed the book, and then the first one stands in for it.
pub fn Shelf.book(self, id: Int) -> Book { @books.first_where(it => it.id == id) else @books[0] }

pub fn Shelf.set_watched(edit self, id: Int, watched: Size) {
  for edit book in @books {
    if book.id == id { book.watched = watched }
  }
}

pub fn Shelf.replace_guide(edit self, id: Int, guide: Guide) {
  for edit book in @books {
    if book.id == id { book.guide = guide }
  }
}

// Returns the guide as it was.
pub fn Shelf.change(edit self, id: Int, change: Change) -> Guide fails Refusal {
  before = copy (@books.first_where(it => it.id == id) else fail Refusal.gone).guide
  @replace_guide(id, before.changed(change))
  before
}

// The episode to show, for a visitor who may have gone back to an earlier one.
pub fn Book.episode_shown(self, rewound_to: Size?) -> Size {
  claim result <= @watched and result <= @guide.episodes.size
  claim if rewound_to is none { result == @watched or result == @guide.episodes.size }

  min(rewound_to else @watched, min(@watched, @guide.episodes.size))
}
