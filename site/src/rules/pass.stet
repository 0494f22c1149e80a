// Leave to see one book in the editor, where every episode shows at once. It's asked again whenever
// the book changes, since another tab can bring in episodes that this visitor hasn't watched.
import ./entries { Episode }
import ./guide { Guide }
import ./shelf { Book, bookmark_of }

// `own_work` is the guide as the pass's holder last left it.
pub type Pass { book_id: Int, was_warned: Bool, own_work: Guide? = none }

// This is only good while no episode is hidden.
pub fn Pass.without_warning(book_id: Int) -> Pass {
  claim every book: Book {
    result.admits(book) == (book.id == book_id and bookmark_of(book) == book.guide.episodes.size)
  }

  Pass { book_id, was_warned: false }
}

// The author of a new guide knows that it's blank, however little she has watched.
pub fn Pass.for_new_guide(book_id: Int, title: Str, episode_count: Episode) -> Pass {
  claim every book: Book {
    result.admits(book)
      == (book.id == book_id
        and (bookmark_of(book) == book.guide.episodes.size
          or book.guide == Guide.blank(title, episode_count)))
  }

  Pass { book_id, was_warned: false, own_work: Guide.blank(title, episode_count) }
}

// app.stet claims that this is only called once the warning has been accepted.
pub fn Pass.after_warning(book_id: Int) -> Pass {
  claim every book: Book { result.admits(book) == (book.id == book_id) }

  Pass { book_id, was_warned: true }
}

pub fn Pass.admits(self, book: Book) -> Bool {
  book.id == @book_id
    and (@was_warned or book.watched >= book.guide.episodes.size or @own_work == book.guide)
}

// Notes the holder's own edit. She may add episodes past her bookmark, and they're no news to her.
pub fn Pass.follow(edit self, before: Book, after: Guide) {
  claim if (old self).admits(before) {
    every watched: Size { @admits(Book { id: before.id, guide: after, watched }) }
  }

  // It lets her see nothing else that she couldn't before.
  claim every book: Book {
    if @admits(book) and not (old self).admits(book) {
      (old self).admits(before) and book.id == before.id and book.guide == after
    }
  }

  if @admits(before) { @own_work = after }
}
