// What the editor's forms and tables have in common.
import icons { Icon }
import widgets/dialog
import ../rules/drafts { Problem }
import ../unsaved { AskBeforeClosing }
import ./desk

// Which form is open over a table of entries.
pub type Form<Entry> = closed | adding | editing(Entry)

// What "Save and add another" goes on to: a fresh draft, and the id of the field to type in.
pub data Another<Draft> { draft: Draft, first_field: Text }

// The dialog that holds a form's fields, which are tied to `draft`. It saves that, says why if it
// can't, and guards what's been typed. So a click outside doesn't close it.
pub view FormDialog<Draft: Equal + Copy + Owned>(
  title: Str,
  edit draft: Draft,
  save: later nonblocking fn(Draft) fails Problem,
  another: Another<Draft>? = none,
  on.close,
  children: view(),
) {
  var untouched = @draft
  var problem = ""
  var added = ""

  // Closes the form, unless there's a `next` entry to go on to.
  fn submit(next: Another<Draft>?) {
    save(copy @draft) catch refused {
      @problem = refused.message
      return
    }

    Another { draft: fresh, first_field } = next else return on.close()
    (@draft, @untouched, @problem, @added) = (fresh, fresh, "", desk.status)
    Window.focus(first_field)
  }

  <dialog.AlertDialog class="form-dialog" aria-label={title} on.close={on.close()}>
    <form novalidate on.submit={submit(none)}>
      <h2>{title}</h2>
      children()
      if not @problem.is_empty() {
        <p class="alert danger" role="alert">{@problem}</p>
      } else if not @added.is_empty() {
        <p class="alert success" role="status">{@added}</p>
      }
      <footer>
        <button type="button" class="ghost" on.click={on.close()}>"Cancel"</button>
        if another is not none {
          <button type="button" on.click={submit(another)}>"Save and add another"</button>
        }
        <button class="primary">"Save"</button>
      </footer>
    </form>
  </dialog.AlertDialog>
  if @draft != @untouched { <AskBeforeClosing/> }
}

// Remove is a new button for each entry. Otherwise the next entry could slide in behind it, and the
// second half of a double click would remove that too.
pub view RowButtons<T: Key + Copy + Owned>(entry: T, name: Str, on.edit, on.remove) {
  <span class="row-buttons">
    <button class="ghost icon small" aria-label="Edit {name}" on.click={on.edit()}>
      <Icon name={icons.pencil}/>
    </button>
    <button key={entry} class="ghost icon small" aria-label="Remove {name}" on.click={on.remove()}>
      <Icon name={icons.trash_2}/>
    </button>
  </span>
}
