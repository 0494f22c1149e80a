// The editor's list of episodes, whose titles stay hidden until they've been watched.
import icons { Icon }
import ../rules/drafts { tidy }
import ../rules/entries { Episode }
import ../rules/guide { Serial }
import ../unsaved { AskBeforeClosing }
import ./desk
import ./serial_form { SerialForm }

pub view Episodes() {
  var describing: Serial? = none

  <div class="summary">
    <p>
      <b>{desk.guide.title}</b>
      " has {desk.guide.episodes.size.with_noun("episode", "episodes")}. "
      "Titles are optional, and each is hidden until its episode."
    </p>
    <button on.click={@describing = desk.guide.serial()}>
      <Icon name={icons.pencil}/>"Change title or length"
    </button>
  </div>
  <div class="titles">
    for i, title in desk.guide.episodes key i { <TitleField episode={i + 1} title={title}/> }
  </div>
  if @describing is some(serial) {
    <SerialForm before={serial} on.close={@describing = none}/>
  }
}

// A title is saved when its field is left, so that it's one step to undo.
view TitleField(episode: Episode, title: Str) {
  var typed: Text? = none

  fn save() {
    finished = @typed.take() else return
    desk.apply_or_say_why(
      :name_episode(episode, tidy(finished)),
      "Saved the title of episode {episode}.",
    )
  }

  <label>
    "Episode {episode}"
    <input
      maxlength="80"
      value={@typed else title}
      on.input={@typed = value}
      on.keydown.enter={save()}
      on.blur={save()}
    />
  </label>
  if @typed is not none { <AskBeforeClosing/> }
}
