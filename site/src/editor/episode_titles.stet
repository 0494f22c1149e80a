// The field for an episode's title, and all that becomes of a title that's too long to save.
import widgets/toasts
import ../library
import ../rules/drafts { Field }
import ../rules/entries { Episode }
import ../unsaved { AskBeforeClosing }
import ./desk

// These outlast their fields, so that none is lost by Done.
var refused = Map<Episode, Text>()

task forget_refused {
  restart on library.spine.id

  @refused.clear()
}

// A title is saved when its field is left, so that it's one step to undo.
pub view TitleField(episode: Episode, title: Str) {
  var typed: Text? = none

  live text = @typed else @refused.get(episode) else title
  live problem = Field.episode_title.problem_with(@text, title)

  fn save() { save_title(episode, @typed.take() else return, title) }

  <div>
    <label>
      "Episode {episode}"
      <input
        aria-invalid={@problem is not none}
        value={@text}
        on.input={@typed = value}
        on.keydown.enter={save()}
        on.blur={save()}
      />
    </label>
    if @problem is some(it) { <small class="danger">{it.message}</small> }
  </div>
  if @typed is not none { <AskBeforeClosing/> }
}

// The editor draws this in every section, since a refused title's field may be out of sight.
pub view GuardRefusedTitles() {
  if @refused.any((episode, _) => episode <= desk.guide.episodes.size) { <AskBeforeClosing/> }
}

fn save_title(episode: Episode, typed: Str, original: Str) {
  title = Field.episode_title.read(typed, original) catch problem {
    @refused[episode] = typed

    // This press may also take the field, and the reason that's under it, off the screen.
    toasts.show(
      "The title of episode {episode} wasn’t saved. {problem.message}",
      kind: :error,
      duration: 10s,
    )
    desk.report("The title of episode {episode} isn’t saved.")
    return
  }

  _ = @refused.swap_remove(episode)
  desk.apply_or_say_why(:name_episode(episode, title), "Saved the title of episode {episode}.")
}
