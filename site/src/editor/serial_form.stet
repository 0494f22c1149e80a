// The form for a serial's title and length. It edits the open guide, or hands them back for a new
// one.
import ../rules/drafts { SerialDraft }
import ../rules/guide { Serial }
import ./desk
import ./form { FormDialog }

pub view SerialForm(before: Serial?, on.start: Serial, on.close) {
  var draft = if before is some(serial) { SerialDraft.of(serial) } else { SerialDraft {} }

  fn save(typed: SerialDraft) {
    serial = typed.read(before)
    match before {
      none => on.start(serial)
      some(earlier) => desk.apply(:describe(earlier, serial), "Saved {serial.title}.")
    }
  }

  <FormDialog
    title={if before is none { "Start a guide" } else { "About the serial" }}
    draft={edit @draft}
    save={typed => save(typed)}
    on.close={on.close()}
  >
    <label>
      "Title" <input autocomplete="off" value={edit @draft.title} autofocus/>
    </label>
    <label>
      "Number of episodes"
      <input inputmode="numeric" aria-describedby="count-hint" value={edit @draft.episode_count}/>
    </label>
    <small class="hint" id="count-hint">
      "Count straight through the seasons. Everyone can see this number, and you can raise it later."
    </small>
  </FormDialog>
}
