// The form for a serial's title and length. It edits the open guide, or hands them back for a new
// one.
import ../rules/drafts { SerialDraft }
import ../rules/entries { Episode }
import ./desk
import ./form { FormDialog }

pub view SerialForm(is_new: Bool, on.start: (Text, Episode), on.close) {
  var draft = if is_new { SerialDraft {} } else { SerialDraft.of(desk.guide) }
  var problem = ""

  fn save() {
    (title, episode_count) = @draft.read()
    if is_new {
      on.start((title, episode_count))
    } else {
      desk.apply(:describe(title, episode_count), "Saved {title}.")
    }

    on.close()
  }

  <FormDialog
    title={if is_new { "Start a guide" } else { "About the serial" }}
    problem={@problem}
    on.save={save() catch refused { @problem = refused.message }}
    on.close={on.close()}
  >
    <label>
      "Title" <input maxlength="80" autocomplete="off" value={edit @draft.title} autofocus/>
    </label>
    <label>
      "Number of episodes"
      <input inputmode="numeric" aria-describedby="count-hint" value={edit @draft.episode_count}/>
    </label>
    <small class="hint" id="count-hint">
      "Count straight through the seasons. Everyone can see this number, and you can raise it later."
    </small>
  </FormDialog>
}
