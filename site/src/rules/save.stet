// Reads what the browser has saved a guide at a time, so that damage to one doesn't hide another.
import json { Json }
import ./guide { Guide }
import ./shelf { Book, Shelf }

// `unread` has the text of each part that couldn't be read in full, just as it was saved.
pub data Save { shelf: Shelf, unread: List<Text> = [] }

// A saved shelf, with its books still unread.
data Outline { books: List<json.RawJson>, last_opened: Int, next_id: u32 }
Outline is Json

pub fn Save.new(text: Str) -> Save {
  claim if read_in_full<Shelf>(text) is some(shelf) { result == Save { shelf } }

  // In a damaged save, each book that can be read opens, whatever has become of the others.
  claim if read_in_full<Shelf>(text) is none and read_leniently<Outline>(text) is some(outline) {
    every record in outline.books {
      if read_leniently<Book>(record.text()) is some(book) { is_on(result.shelf, book) }
    }
  }

  // The harm that mustn't happen: some of what was saved is neither opened nor kept.
  claim read_in_full<Shelf>(text) is not none
    or result.unread == [text]
    or (read_in_full<Outline>(text) is some(outline) and every record in outline.books {
      result.unread.has(record.text())
        or (read_in_full<Book>(record.text()) is some(book) and is_on(result.shelf, book))
    })

  if read_in_full<Shelf>(text) is some(shelf) { return Save { shelf } }

  outline = read_leniently<Outline>(text)
  Save {
    shelf: Shelf.of(books_in(text), outline?.last_opened else 0, outline?.next_id else 1),
    unread: unread_in(text),
  }
}

// Adds what's in an earlier save. A guide that's here already keeps the bookmark that it has now.
pub fn Save.take_in(edit self, earlier: Str) {
  claim every book in old @shelf.books { @shelf.books.has(book) }

  missing = books_in(earlier).filter(book => @shelf.books.all(it => it.guide != book.guide))
  for book in missing { @shelf.put_back(book) }
  @unread.append(unread_in(earlier))
}

spec fn is_on(shelf: Shelf, book: Book) -> Bool {
  any it in shelf.books { it.guide == book.guide and it.watched == book.watched }
}

// A field that isn't known would be lost at the next save, so it counts as damage.
fn read_in_full<T: Json + Owned>(text: Str) -> T? {
  json.decode_saved<T>(text) catch _ { return none }
}

fn read_leniently<T: Json + Owned>(text: Str) -> T? {
  read_in_full<T>(text) else json.try_decode<T>(text)
}

// If it isn't certain where each book ends, the whole text is kept.
fn unread_in(text: Str) -> List<Text> {
  outline = read_in_full<Outline>(text) else return [text]
  outline.books.map(it => Text(it.text())).filter(it => read_in_full<Book>(it) is none)
}

fn books_in(text: Str) -> List<Book> {
  outline = read_leniently<Outline>(text) else return search_for_books(text)
  outline.books.flat_map(record => match read_leniently<Book>(record.text()) {
    some(book) => [book]
    none => search_for_books(record.text())
  })
}

// Finds the guides that are whole in a text that isn't. A quote in a guide's own words is escaped,
// so those can't be taken for these names. A bookmark that can't be read hides everything.
fn search_for_books(text: Str) -> List<Book> {
  parts = text.split_text(`"guide":`)
  var books = List<Book>()
  for i in 1..parts.size {
    (front, back) = parts[i].cut_text(`"watched":`)
    guide = json.try_decode<Guide>(front.cut_last('}').0 + "}") else continue
    id = number_starting(parts[i - 1].split_text(`"id":`).last() else "")
    books.push(Book { id: id else 0, guide, watched: number_starting(back else "") else 0 })
  }

  books
}

fn number_starting(text: Str) -> Size? { Size.of(try text.cut(',').0.cut('}').0.trim().to_int()) }
