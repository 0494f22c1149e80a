// The guides that this browser keeps, each with a bookmark of how far its reader has watched.
import json { Json }
import ./entries { Episode }
import ./guide { Change, Guide, Refusal }
import ./sample

pub data Book { key id: Int, guide: Guide, watched: Size = 0 }

pub type Books = List<Book> where not it.is_empty()

// Only the methods here can change a shelf, and their claims say what each does to the bookmarks.
pub type Shelf { pub readonly books: Books, pub readonly last_opened: Int, next_id: Int }
  // No book can be taken for another, or inherit the bookmark of one that has gone.
  claim every later in 0..@books.size {
    every earlier in 0..later { @books[earlier].id != @books[later].id }
  }
  claim every book in @books { book.id < @next_id }

pub Shelf is Json { is_saved = true }
pub Book is Json

pub fn Shelf.new() -> Shelf {
  claim result.books == [Book { id: 1, guide: sample.saltlight, watched: 1 }]

  Shelf { books: [Book { id: 1, guide: sample.saltlight, watched: 1 }], last_opened: 1, next_id: 2 }
}

// A shelf of the books that could be read from a damaged one. Each keeps its id if it can, since
// another tab may have it open.
pub fn Shelf.of(found: [Book], last_opened: Int, next_id: u32) -> Shelf {
  claim result.books.map(it => (it.guide, it.watched))
    == if found.is_empty() {
      [(sample.saltlight, 1)]
    } else {
      found.map(it => (it.guide, it.watched))
    }

  // An id that's too large to count on from is damaged too.
  first_unused = max(Int(next_id), Int(found.filter_map(it => u32.of(it.id)).max() else 0) + 1)
  var books = List<Book>(), unused = first_unused
  for done, book in found {
    invariant first_unused <= unused and books.size == done
    invariant every i, it in books {
      it.id < unused and it.guide == found[i].guide and it.watched == found[i].watched
    }

    invariant every later in 0..books.size {
      every earlier in 0..later { books[earlier].id != books[later].id }
    }

    if book.id < first_unused and books.all(it => it.id != book.id) {
      books.push(book)
    } else {
      books.push(Book { ..book, id: unused })
      unused += 1
    }
  }

  if books.is_empty() {
    books.push(Book { id: unused, guide: sample.saltlight, watched: 1 })
  }

  Shelf { books, last_opened, next_id: unused + 1 }
}

// Another tab may have removed the book, and then the first one stands in for it.
pub fn Shelf.book(self, id: Int) -> Book {
  claim @books.has(result)
  claim every book in @books {
    if book.id == id { result == book }
  }

  @books.first_where(it => it.id == id) else @books[0]
}

pub fn Shelf.open(edit self, id: Int) {
  claim @books == old @books and @last_opened == id

  @last_opened = id
}

// Someone else's guide starts with everything hidden. Returns the new book's id.
pub fn Shelf.receive(edit self, guide: Guide) -> Int {
  claim @books == old @books + [Book { id: result, guide, watched: 0 }]

  @add(guide, 0)
}

// Takes back a book that was saved in this browser before, with its own bookmark.
pub fn Shelf.put_back(edit self, book: Book) {
  claim @books == old @books + [Book { ..book, id: old @next_id }]

  @books.push(Book { ..book, id: @next_id })
  @next_id += 1
}

// The book that a guide with this title could replace.
pub fn Shelf.namesake(self, title: Str) -> Int? {
  claim every book in @books { (result == book.id) == is_known_by(title, book, @books) }
  claim result is none or any book in @books { result == book.id }

  first = try @books.first_where(it => it.guide.title == title)
  if @books.any(it => it.guide.title == title and it.id != first.id) { none } else { first.id }
}

// Takes in a guide in place of the namesake that the visitor was asked about, or beside the others
// if that's no longer its namesake. Returns the id of the book that has it.
pub fn Shelf.receive_instead_of(edit self, id: Int, guide: Guide) -> Int {
  spec is_meant = any book in old @books {
    book.id == id and is_known_by(guide.title, book, old @books)
  }

  claim if is_meant {
    result == id and is_replaced(old @books, @books, id, guide)
  } else {
    @books == old @books + [Book { id: result, guide, watched: 0 }]
  }

  // The harms that mustn't happen: the new guide is lost, or so is one that the visitor could have
  // taken for another.
  claim any book in @books { book.id == result and book.guide == guide }
  claim every book in old @books {
    @books.has(book) or (book.id == id and is_known_by(guide.title, book, old @books))
  }

  if @namesake(guide.title) != id { return @receive(guide) }
  @replace_guide(id, guide)
  id
}

// A question names a guide by its title, which only picks it out if no other has that title.
spec fn is_known_by(title: Str, book: Book, books: [Book]) -> Bool {
  book.guide.title == title
    and every other in books { other.guide.title != title or other.id == book.id }
}

// An author may be only partway through her serial, so she sets her bookmark as anyone does.
// Returns the new book's id.
pub fn Shelf.start(edit self, title: Str, episode_count: Episode) -> Int {
  claim @books
    == old @books + [Book { id: result, guide: Guide.blank(title, episode_count), watched: 0 }]

  @add(Guide.blank(title, episode_count), 0)
}

fn Shelf.add(edit self, guide: Guide, watched: Size) -> Int {
  // Only the visitor can say what he has watched, and the sample has nothing to spoil.
  proved require watched == 0 or guide == sample.saltlight

  @books.push(Book { id: @next_id, guide, watched })
  @next_id += 1
  @next_id - 1
}

// The shelf is never empty, so the sample comes back when the last book goes. Returns the id of a
// book that's left.
pub fn Shelf.remove(edit self, id: Int) -> Int {
  spec others = (old @books).filter(it => it.id != id)
  claim @books
    == if others.is_empty() {
      [Book { id: result, guide: sample.saltlight, watched: 1 }]
    } else {
      others
    }

  claim any book in @books { book.id == result }

  if @books.all(it => it.id == id) { _ = @add(sample.saltlight, 1) }
  @books = @books.filter(it => it.id != id)
  @books[0].id
}

pub fn Shelf.set_watched(edit self, id: Int, watched: Size) {
  claim @books == (old @books).map(it => if it.id == id { Book { ..it, watched } } else { it })

  for edit book in @books {
    if book.id == id { book.watched = watched }
  }
}

fn Shelf.replace_guide(edit self, id: Int, guide: Guide) {
  claim is_replaced(old @books, @books, id, guide)
  claim no_bookmark_moves_forward(old @books, @books)

  // A bookmark that was past the end mustn't run ahead if the new guide is longer.
  for edit book in @books {
    if book.id == id { book = Book { id, guide, watched: book.episode_shown(none) } }
  }
}

// Puts back another version of a guide, for a tab that last saw it as `seen`.
pub fn Shelf.restore(edit self, id: Int, seen: Guide, restored: Guide) fails Refusal {
  // The harm that mustn't happen: work that this tab has never seen is erased.
  claim every book in old @books { book.guide == seen or @books.has(book) }

  claim succeeds == any book in old @books { book.id == id and book.guide == seen }
  claim if fails {
    identical(self, old self)
  } else {
    is_replaced(old @books, @books, id, restored)
  }

  if not @books.any(it => it.id == id and it.guide == seen) { fail Refusal.gone }
  @replace_guide(id, restored)
}

// Returns the guide as it was.
pub fn Shelf.change(edit self, id: Int, change: Change) -> Guide fails Refusal {
  claim if fails { identical(self, old self) }
  claim if succeeds {
    any book in old @books { book.id == id and book.guide == result }
  }

  claim if succeeds { is_replaced(old @books, @books, id, result.changed(change)) }
  claim no_bookmark_moves_forward(old @books, @books)

  before = copy (@books.first_where(it => it.id == id) else fail Refusal.gone).guide
  @replace_guide(id, before.changed(change))
  before
}

// The last episode that the reader is told he has watched.
pub spec fn bookmark_of(book: Book) -> Int { min(book.watched, book.guide.episodes.size) }

spec fn is_replaced(was: [Book], now: [Book], id: Int, guide: Guide) -> Bool {
  now.size == was.size and every i, book in now {
    if was[i].id == id {
      book.id == id and book.guide == guide and book.watched == bookmark_of(was[i])
    } else {
      book == was[i]
    }
  }
}

spec fn no_bookmark_moves_forward(was: [Book], now: [Book]) -> Bool {
  now.size == was.size and every i, book in now { bookmark_of(book) <= bookmark_of(was[i]) }
}

// What may be shown of a book whatever its bookmark.
pub data Spine { key id: Int, title: Text, watched: Size, episode_count: Size }

pub fn Book.spine(self) -> Spine {
  claim result.id == @id and result.title == @guide.title
  claim result.watched == bookmark_of(self) and result.episode_count == @guide.episodes.size

  episode_count = @guide.episodes.size
  Spine { id: @id, title: @guide.title, watched: @episode_shown(none), episode_count }
}

// The episode to show, for a visitor who may have gone back to an earlier one.
pub fn Book.episode_shown(self, rewound_to: Size?) -> Size {
  claim result <= @watched and result <= @guide.episodes.size
  claim if rewound_to is none { result == @watched or result == @guide.episodes.size }
  claim if rewound_to is some(earlier) { result == min(earlier, bookmark_of(self)) }

  min(rewound_to else @watched, min(@watched, @guide.episodes.size))
}
