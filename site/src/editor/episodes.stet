// The editor's list of episodes, whose titles stay hidden until they've been watched.
import icons { Icon }
import ../rules/guide { Serial }
import ./desk
import ./episode_titles { TitleField }
import ./serial_form { SerialForm }

pub view Episodes() {
  var describing: Serial? = none

  <div class="summary">
    <p>
      <b>{desk.guide.title}</b>
      " has {desk.guide.episodes.size.with_noun("episode", "episodes")}. "
      "Titles are optional, and each is hidden until its episode."
    </p>
    <button on.click={@describing = desk.guide.serial()}>
      <Icon name={icons.pencil}/>"Change title or length"
    </button>
  </div>
  <div class="titles">
    for i, title in desk.guide.episodes key i { <TitleField episode={i + 1} title={title}/> }
  </div>
  if @describing is some(serial) {
    <SerialForm before={serial} on.close={@describing = none}/>
  }
}
