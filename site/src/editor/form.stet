// The dialog that holds each of the editor's forms. A click outside doesn't close it, since that
// would lose what was typed.
import icons { Icon }
import widgets/dialog
import ../unsaved { AskBeforeClosing }

// `on.save` is told whether the author wants to add another.
pub view FormDialog(
  title: Str,
  has_changes: Bool,
  problem: Str,
  added: Str = "",
  offers_another: Bool = false,
  on.save: Bool,
  on.close,
  children: view(),
) {
  <dialog.AlertDialog class="form-dialog" aria-label={title} on.close={on.close()}>
    <form novalidate on.submit={on.save(false)}>
      <h2>{title}</h2>
      children()
      if not problem.is_empty() {
        <p class="alert danger" role="alert">{problem}</p>
      } else if not added.is_empty() {
        <p class="alert success" role="status">{added}</p>
      }
      <footer>
        <button type="button" class="ghost" on.click={on.close()}>"Cancel"</button>
        if offers_another {
          <button type="button" on.click={on.save(true)}>"Save and add another"</button>
        }
        <button class="primary">"Save"</button>
      </footer>
    </form>
  </dialog.AlertDialog>
  if has_changes { <AskBeforeClosing/> }
}

// Remove is a new button for each entry. Otherwise the next entry could slide in behind it, and the
// second half of a double click would remove that too.
pub view RowButtons<T: Key + Copy + Owned>(entry: T, name: Str, on.edit, on.remove) {
  <span class="row-buttons">
    <button class="ghost icon small" aria-label="Edit {name}" on.click={on.edit()}>
      <Icon name={icons.pencil}/>
    </button>
    <button key={entry} class="ghost icon small" aria-label="Remove {name}" on.click={on.remove()}>
      <Icon name={icons.trash_2}/>
    </button>
  </span>
}
