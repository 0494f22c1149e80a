// The bar that says how far the visitor has watched. Its slider stops at his bookmark, so no slip
// of the hand can show him too much. Moving the bookmark takes a question and an answer.
import browser
import icons { Icon }
import widgets/dialog
import ./visit

pub view Timeline() {
  var is_asking = false

  live locked = visit.episode_count - visit.watched

  <section class="timeline dark" aria-label="Episodes">
    <div class="now" role="status">
      if visit.episode == 0 {
        <small>{visit.episode_count.with_noun("episode", "episodes")}</small>
        <strong>"Not started"</strong>
      } else {
        <small>"Episode {visit.episode} of {visit.episode_count}"</small>
        <strong>{visit.web.title()}</strong>
      }
    </div>
    <div class="track">
      if visit.watched == 1 {
        <div class="first"><Icon name={icons.check}/>"1 watched"</div>
      }
      if visit.watched > 1 { <Rewinder/> }
      if @locked > 0 {
        <div class="locked" style.flex-grow="{@locked}">
          <Icon name={icons.lock}/>
          "{@locked.with_noun("episode", "episodes")} hidden"
        </div>
      }
    </div>
    <button class.primary={@locked > 0} on.click={@is_asking = true}>
      <Icon name={icons.bookmark}/>
      if @locked > 0 { "I’ve watched more" } else { "Move my bookmark" }
    </button>
  </section>
  if @is_asking { <BookmarkDialog on.close={@is_asking = false}/> }
}

view Rewinder() {
  <div class="watched" style.flex-grow="{visit.watched}">
    <input
      type="range"
      aria-label="Look back at an episode"
      aria-valuetext="Episode {visit.episode}"
      min="1"
      max={visit.watched}
      value={Int(visit.episode)}
      on.input={visit.rewind(value)}
    />
    <small>
      if visit.episode < visit.watched {
        "Looking back from {visit.watched}"
      } else {
        "Drag to look back"
      }
    </small>
  </div>
}

pub view BookmarkDialog(on.close) {
  claim never uses visit.set_watched except [submit]

  var answer: Int? = min(visit.watched + 1, visit.episode_count)

  live chosen: Size? = if @answer is some(n) and 0 <= n <= visit.episode_count { n } else { none }

  fn step(by: Int) {
    @answer = ((@chosen else visit.watched) + by).clamp(0, visit.episode_count)
  }

  fn submit() {
    visit.set_watched(@chosen else return)
    on.close()
  }

  <dialog.Dialog class="bookmark" aria-label="How far have you watched?" on.close={on.close()}>
    <form on.submit={submit()}>
      <h2>"How far have you watched?"</h2>
      <div class="stepper">
        <button type="button" class="icon" aria-label="One fewer" on.click={step(-1)}>
          <Icon name={icons.minus}/>
        </button>
        <input
          on.focus={select_all()}
          aria-label="Last episode watched"
          inputmode="numeric"
          value={edit @answer}
          autofocus
        />
        <button type="button" class="icon" aria-label="One more" on.click={step(1)}>
          <Icon name={icons.plus}/>
        </button>
      </div>
      <p class="muted" class.danger={@chosen is none} role="status">
        match @chosen {
          none => "Enter a number from 0 to {visit.episode_count}."
          some(0) => "Everything will stay hidden."
          some(n) if n == visit.episode_count => "That’s all of them, so nothing will be hidden."
          some(n) => "Everything after episode {n} will stay hidden."
        }
      </p>
      <footer>
        <button type="button" on.click={on.close()}>"Cancel"</button>
        <button class="primary" disabled={@chosen is none}>"Set my bookmark"</button>
      </footer>
    </form>
  </dialog.Dialog>
}

// Without this, typing 5 after an offer of 1 would unhide 15 episodes.
fn select_all() {
  if document.active_element?.as<HTMLInputElement>() is some(field) { field.select() }
}
