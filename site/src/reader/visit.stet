// All that the reader's views are given. package.stet keeps them from reaching a guide any other
// way.
import router
import ../library
import ../rules/chain { shortest_chain }
import ../rules/deaths { names_of_the_dead }
import ../rules/known { Known }
import ../rules/landing { Landing, Pick }
import ../rules/layout { layouts_up_to }
import ../rules/sample
import ../rules/web { Web }

var rewound_to: Size? = none

// This isn't in the address, where the name of someone who's still to come could be read.
var landing: Landing? = none

live guide = library.book.guide

pub live is_sample = @guide.title == sample.saltlight.title
pub live episode_count = @guide.episodes.size
pub live watched = library.book.episode_shown(none)
pub live episode = library.book.episode_shown(@rewound_to)
pub live web = Web(Known(@guide, @episode))
pub live dead = names_of_the_dead(@web)

// These are kept, so that dragging the slider doesn't lay anything out again.
live layouts = layouts_up_to(@guide, @watched)
pub live layout = @layouts[@episode]

// Who's selected is in the address, so that Back retraces the visitor's steps.
pub live asked_name = router.query("who") else ""
pub live selected = @web.find(@asked_name)

// The person to whom a connection is being traced.
pub live asked_goal = router.query("to") else ""
pub live goal = @web.find(@asked_goal)

// The profile or the connection that's open. It leaves out a name that hasn't been met.
pub live pick: Pick? = if @selected is not none {
  Pick { who: @asked_name, to: if @goal is not none { @asked_goal } else { none } }
} else {
  none
}

pub live trail = if (@selected, @goal) is (some(from), some(to)) {
  shortest_chain(@web, from, to)
} else {
  none
}

// The links that stand out in the picture.
pub live lit_links = match (@selected, @goal) {
  (some(position), none) => @web.standing_links().filter(link => link.touches(position))
  else => (@trail else []).map(step => step.link)
}

// Whoever has been picked, and the person to whom a connection is being traced.
live picked: List<Size> = if @selected is none {
  []
} else {
  Set.of([@selected, @goal].filter_map(it => it)).into_list()
}

// The people who stand out in the picture, with those first.
pub live lit_people = Set.of(@picked + @lit_links.flat_map(it => [it.from, it.to])).into_list()

// The steps of the connection that have ended. They're drawn only while it's being traced.
pub live past_steps = @lit_links.filter(link => link.has_ended())

// Takes the place of any link that's still waiting.
pub fn land_when_ready(take next: Landing) { @landing = next }

task land {
  run while @landing?.awaited is not none
  restart on @landing, library.book, @rewound_to, @asked_name

  // Once he has picked someone himself, a new bookmark mustn't pull him away.
  if not @asked_name.is_empty() { @landing = none }
  if edit @landing is some(waiting) and waiting.arrive(library.book, @rewound_to) is some(due) {
    if due.to is some(name) { router.step("?who={due.who}&to={name}") } else { select(due.who) }
  }
}

pub fn select(name: Str) {
  if name != @asked_name or not @asked_goal.is_empty() { router.step("?who={name}") }
}

pub fn connect_to(name: Str) { router.step("?who={@asked_name}&to={name}") }

pub fn select_nobody() {
  if not @asked_name.is_empty() { router.step("?") }
}

pub fn rewind(episode: Int) {
  @rewound_to = if episode < @watched { max(episode, 0) } else { none }
}

pub fn set_watched(watched: Size) {
  @rewound_to = none
  library.set_watched(watched)
}

pub fn start_over() {
  @rewound_to = none
  select_nobody()
}
