// The editor's state: which guide is open in it, and the changes that can be undone.
import extra/undo
import widgets/dialog
import ../library
import ../rules/drafts { Problem, explain }
import ../rules/guide { Change, Guide }

// This isn't saved or in the address, so neither a reload nor a link can land on the spoilers.
var editing_id: Int? = none

var history = undo.History<Guide>.new(max_steps: 100)

// The guide as this tab last left it. If it's different now, another tab has changed it, and Undo
// would erase that work.
var last_written: Guide? = none

// What was done last, in words.
pub var status = ""

pub live is_open = @editing_id == library.book.id
pub live guide = library.book.guide
pub live can_undo = @history.can_undo() and @last_written == @guide
pub live can_redo = @history.can_redo() and @last_written == @guide

pub fn open() {
  @editing_id = library.book.id
  @history.clear()
  @status = ""
}

pub fn close() { @editing_id = none }

// Whether to warn depends on the bookmark alone. To skip the warning when the later episodes have
// no entries would itself give something away.
pub action warn_and_open() {
  skip if running

  if library.book.watched < @guide.episodes.size {
    detail = "The editor shows every episode at once, including those you haven’t watched."
    if not await dialog.confirm(
      "Spoilers ahead",
      detail,
      "Show me everything",
      "Keep them hidden",
      true,
    ) {
      return
    }
  }

  open()
}

pub fn apply(change: Change, description: Str) fails Problem {
  before = library.change(change) catch refusal { fail explain(refusal) }
  if @last_written != before { @history.clear() }
  if before != @guide { @history.record(before) }
  @last_written = @guide
  @status = description
}

// For a change that has no form in which to show a problem.
pub fn apply_or_say_why(change: Change, description: Str) {
  apply(change, description) catch problem { @status = problem.message }
}

pub fn undo() {
  var restored = copy @guide
  if @can_undo and @history.undo(edit restored) { restore(restored, "Undone.") }
}

pub fn redo() {
  var restored = copy @guide
  if @can_redo and @history.redo(edit restored) { restore(restored, "Redone.") }
}

fn restore(restored: Guide, description: Str) {
  library.replace_guide(library.book.id, restored)
  @last_written = restored
  @status = description
}
