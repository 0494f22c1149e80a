// The editor's list of episodes, whose titles stay hidden until they've been watched.
import icons { Icon }
import ../rules/drafts { tidy }
import ../rules/entries { Episode }
import ../rules/guide { Serial }
import ./desk
import ./serial_form { SerialForm }

pub view Episodes() {
  var describing: Serial? = none

  <div class="summary">
    <p>
      <b>{desk.guide.title}</b>
      " has {desk.guide.episodes.size.with_noun("episode", "episodes")}. "
      "Titles are optional, and each is hidden until its episode."
    </p>
    <button on.click={@describing = desk.guide.serial()}>
      <Icon name={icons.pencil}/>"Change title or length"
    </button>
  </div>
  <div class="titles">
    for i, title in desk.guide.episodes key i {
      <label>
        "Episode {i + 1}"
        <input maxlength="80" value={title} on.change={rename(i + 1, value)}/>
      </label>
    }
  </div>
  if @describing is some(serial) {
    <SerialForm before={serial} on.close={@describing = none}/>
  }
}

fn rename(episode: Episode, title: Str) {
  desk.apply_or_say_why(
    :name_episode(episode, tidy(title)),
    "Saved the title of episode {episode}.",
  )
}
