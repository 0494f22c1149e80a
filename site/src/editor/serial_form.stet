// The form for a serial's title and length.
import ../rules/drafts { SerialDraft }
import ./desk
import ./form { FormDialog }

pub view SerialForm(on.close) {
  var draft = SerialDraft { title: desk.guide.title, episode_count: desk.guide.episodes.size }
  var problem = ""

  fn save() {
    save_serial(@draft) catch refused {
      @problem = refused.message
      return
    }

    on.close()
  }

  <FormDialog title="About the serial" problem={@problem} on.save={save()} on.close={on.close()}>
    <label>
      "Title" <input maxlength="80" autocomplete="off" value={edit @draft.title} autofocus/>
    </label>
    <label>
      "Number of episodes"
      <input inputmode="numeric" aria-describedby="count-hint" value={edit @draft.episode_count}/>
    </label>
    <small class="hint" id="count-hint">
      "Count straight through the seasons. Everyone can see this number, and you can raise it later."
    </small>
  </FormDialog>
}

fn save_serial(draft: SerialDraft) {
  (title, episode_count) = draft.read()
  desk.apply(:describe(title, episode_count), "Saved {title}.")
}
