// Where a link takes a friend. Its sender may have watched more than he has, so it waits until he
// could have made the same pick himself.
import json { Json }
import ./guide { Guide, is_met }
import ./shelf { Book, bookmark_of }

// A profile, or the connection from `who` to someone else.
pub data Pick { who: Text, to: Text? = none }

pub Pick is Json { is_saved = true }

// One opening of a link: the book that it brought, and the pick that's still to be made there.
pub type Landing { book_id: Int, guide: Guide, pub readonly awaited: Pick? }

pub fn Landing.new(book_id: Int, guide: Guide, pick: Pick?) -> Landing {
  claim result.awaited == pick
  claim every book: Book {
    result.is_for(book) == (book.id == book_id and book.guide == guide)
  }

  Landing { book_id, guide, awaited: pick }
}

// Another tab can put a different guide in the same book, so the id isn't enough.
pub fn Landing.is_for(self, book: Book) -> Bool { book.id == @book_id and book.guide == @guide }

// The pick to make now, if any, for a visitor who has this book open and may be looking back.
pub fn Landing.arrive(edit self, book: Book, rewound_to: Size?) -> Pick? {
  spec is_due = old @is_for(book)
    and old @awaited is some(pick)
    and has_met_all(pick, book.guide, book.episode_shown(rewound_to))

  claim result == if is_due { old @awaited } else { none }
  claim @awaited == if is_due or not old @is_for(book) { none } else { old @awaited }
  claim every other: Book { @is_for(other) == old @is_for(other) }

  // The harms that mustn't happen: he's steered twice, or in another guide, or is given a name from
  // past his bookmark.
  claim if result is some(made) {
    old @awaited is not none
      and @awaited is none
      and old @is_for(book)
      and has_met_all(made, book.guide, bookmark_of(book))
  }

  if not @is_for(book) { @awaited = none }
  pick = try @awaited
  (cast, episode) = (book.guide.characters, book.episode_shown(rewound_to))
  if is_met(cast, pick.who, episode) and is_met(cast, pick.to else pick.who, episode) {
    @awaited.take()
  } else {
    none
  }
}

spec fn has_met_all(pick: Pick, guide: Guide, episode: Int) -> Bool {
  (any it in guide.characters { it.name == pick.who and it.debut <= episode })
    and if pick.to is some(name) {
      any it in guide.characters { it.name == name and it.debut <= episode }
    }
}
