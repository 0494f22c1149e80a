// The editor's list of episodes, whose titles stay hidden until they've been watched.
import icons { Icon }
import ../rules/drafts { Field }
import ../rules/entries { Episode }
import ../rules/guide { Serial }
import ../unsaved { AskBeforeClosing }
import ./desk
import ./serial_form { SerialForm }

pub view Episodes() {
  var describing: Serial? = none

  <div class="summary">
    <p>
      <b>{desk.guide.title}</b>
      " has {desk.guide.episodes.size.with_noun("episode", "episodes")}. "
      "Titles are optional, and each is hidden until its episode."
    </p>
    <button on.click={@describing = desk.guide.serial()}>
      <Icon name={icons.pencil}/>"Change title or length"
    </button>
  </div>
  <div class="titles">
    for i, title in desk.guide.episodes key i { <TitleField episode={i + 1} title={title}/> }
  </div>
  if @describing is some(serial) {
    <SerialForm before={serial} on.close={@describing = none}/>
  }
}

// A title is saved when its field is left, so that it's one step to undo.
view TitleField(episode: Episode, title: Str) {
  var typed: Text? = none

  live text = @typed else desk.long_titles.get(episode) else title
  live problem = Field.episode_title.problem_with(@text, title)

  fn save() { desk.name_episode(episode, @typed.take() else return, title) }

  <div>
    <label>
      "Episode {episode}"
      <input
        aria-invalid={@problem is not none}
        value={@text}
        on.input={@typed = value}
        on.keydown.enter={save()}
        on.blur={save()}
      />
    </label>
    if @problem is some(it) { <small class="danger">{it.message}</small> }
  </div>
  if @typed is not none { <AskBeforeClosing/> }
}
