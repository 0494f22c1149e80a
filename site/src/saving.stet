// Keeps the shelf in the browser, and the same in every tab. A `storage.slot` would overwrite a
// damaged save whether or not it had been put aside.
import json
import storage
import ./rules/save { Save }
import ./rules/shelf { Shelf }

const shelf_key = "character-web"

// An earlier version of the page moved a damaged save here whole, with any good guides in it. They
// go back on the shelf, and the key is cleared at the next save.
const earlier_key = "character-web.unread"

// Each text that couldn't be read has a key of its own, where later damage can't reach it.
const aside_prefix = "character-web.aside."

data Stored { shelf: Text?, earlier: Text? }

// What was saved when this tab last read or wrote it.
var seen = stored()
var save = read(@seen)
var aside = texts_aside()

// While this is true, the shelf has changes that are only in this tab. It doesn't take another
// tab's save meanwhile, and won't overwrite one.
pub var has_failed = false

pub live shelf = @save.shelf
pub live unread = Set.of(@aside + @save.unread).map(text => text)

live other_tabs = storage.watch(shelf_key, on.outside_change: read_again())

fn stored() -> Stored {
  Stored { shelf: Storage.get(:local, shelf_key), earlier: Storage.get(:local, earlier_key) }
}

fn read(texts: Stored) -> Save {
  var found = if texts.shelf is some(text) { Save(text) } else { Save { shelf: Shelf() } }
  if texts.earlier is some(text) { found.take_in(text) }
  found
}

fn keys_aside() -> List<Text> {
  Storage.keys(:local).filter(key => key.starts_with(aside_prefix))
}

fn texts_aside() -> List<Text> { keys_aside().filter_map(key => Storage.get(:local, key)) }

fn read_again() {
  @aside = texts_aside()
  now = stored()
  if not @has_failed and now != @seen { (@save, @seen) = (read(now), now) }
}

// Changes the newest shelf, and saves it. If `make_change` fails, nothing is changed.
pub fn change<R: Owned, E>(make_change: fn(edit Shelf) -> R fails E) -> R fails E {
  read_again()
  var changed = copy @save.shelf
  result = make_change(edit changed)
  if changed != @save.shelf or @has_failed {
    @save.shelf = changed
    write()
  }

  result
}

fn write() {
  // The harm that mustn't happen: the only copy of what couldn't be read is overwritten.
  claim before Storage.set(_, key, _) { key.starts_with(aside_prefix) or put_aside returned true }

  text = json.encode(@save.shelf)
  @has_failed = not (stored() == @seen and put_aside() and Storage.set(:local, shelf_key, text))
  if @has_failed { return }

  if @seen.earlier is not none { _ = Storage.set(:local, earlier_key, none) }
  (@seen, @save.unread) = (Stored { shelf: text, earlier: none }, [])
}

// Damage that has been seen once is safe from any more, even before there's a change to save.
task put_aside_early {
  restart on @save.unread

  _ = put_aside()
}

// Returns false if there's no room.
fn put_aside() -> Bool {
  claim if result { Storage.set never returned false }

  is_safe = @save.unread.all(text => {
    texts_aside().has(text) or Storage.set(:local, unused_key(), text)
  })

  @aside = texts_aside()
  is_safe
}

fn unused_key() -> Text {
  var number = 1
  while Storage.get(:local, "{aside_prefix}{number}") is not none { number += 1 }
  "{aside_prefix}{number}"
}

// Erases just these texts, since more may have turned up while the visitor was being asked.
pub fn discard(texts: [Text]) {
  read_again()
  @save.unread.retain(text => not texts.has(text))

  // The save is mended first, or another tab could put its damage aside again.
  write()
  for key in keys_aside() {
    if Storage.get(:local, key) is some(text) and texts.has(text) {
      _ = Storage.set(:local, key, none)
    }
  }

  @aside = texts_aside()
  if @has_failed { write() }  // There may be room now.
}
