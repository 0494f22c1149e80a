// The editor's state: the pass that opens it, the changes that can be undone, and its status line.
import extra/undo
import widgets/dialog
import widgets/toasts
import ../library
import ../rules/drafts { Problem, explain }
import ../rules/entries { Episode }
import ../rules/guide { Change, Guide }
import ../rules/pass { Pass }
import ../rules/shelf { Book }

pub const warning = "Spoilers ahead"

// This isn't saved or in the address, so neither a reload nor a link can land on the spoilers.
var pass: Pass? = none

var history = undo.History<Guide>.new(max_steps: 100)

// The book's id, and its guide as this editor last left it. If that's different now, it has been
// changed from outside, and Undo would erase that work.
var last_written: (Int, Guide)? = none

// What was done last, in words.
pub var status = ""

// This has every episode, so it mustn't leave the editor's folder. A line in package.stet could say
// so too, but would stop `stet test FILE` for a file that imports `browser` and not this module.
internal live guide = library.book.guide

pub live is_open = @pass is some(held) and held.admits(library.book)
live is_as_left = @last_written is some((id, left)) and id == library.book.id and left == @guide
pub live can_undo = @history.can_undo() and @is_as_left
pub live can_redo = @history.can_redo() and @is_as_left

// For a guide that has just been started with this title and length.
pub fn open_new(title: Str, episode_count: Episode) {
  begin(Pass.for_new_guide(library.book.id, title, episode_count))
}

fn begin(take granted: Pass) {
  @pass = granted
  @status = ""
}

pub fn close() { @pass = none }

// Otherwise the editor would come back unasked when the bookmark caught up.
task close_if_outdated {
  run while @pass is not none and not @is_open

  toasts.show("The editor has closed, because of a change in another tab.")
  close()
}

// The history outlasts Done. It ends for good once another guide is opened, or this one is changed
// from outside, even if that's changed back.
task forget_if_outdated {
  run while @last_written is not none and not @is_as_left

  @history.clear()
  @last_written = none
}

// Whether to warn depends on the bookmark alone. To skip the warning when the later episodes have
// no entries would itself give something away.
pub action warn_and_open() {
  skip if running

  // Another guide may be open by the time that there's an answer.
  id = library.book.id
  if library.book.watched >= @guide.episodes.size { return begin(Pass.without_warning(id)) }

  detail = "The editor shows every episode at once, including those you haven’t watched."
  if await dialog.confirm(warning, detail, "Show me everything", "Keep them hidden", true) {
    begin(Pass.after_warning(id))
  }
}

pub fn apply(change: Change, description: Str) fails Problem {
  before = library.change(change) catch refusal { fail explain(refusal) }
  if @last_written != (library.book.id, before) { @history.clear() }
  if before != @guide { @history.record(before) }
  note_written(before, description)
}

// For a change that has no form in which to show a problem.
pub fn apply_or_say_why(change: Change, description: Str) {
  apply(change, description) catch problem { @status = problem.message }
}

internal fn report(news: Str) { @status = news }

pub fn undo() {
  var restored = copy @guide
  if @can_undo and @history.undo(edit restored) { restore(restored, "Undone.") }
}

pub fn redo() {
  var restored = copy @guide
  if @can_redo and @history.redo(edit restored) { restore(restored, "Redone.") }
}

fn restore(restored: Guide, description: Str) {
  before = copy @guide
  library.restore(before, restored) catch _ {
    @history.clear()
    @status = "The guide was changed in another tab, so it’s been left as it is."
    return
  }

  note_written(before, description)
}

fn note_written(before: Guide, description: Str) {
  if edit @pass is some(held) { held.follow(Book { ..library.book, guide: before }, @guide) }
  @last_written = (library.book.id, @guide)
  @status = description
}
