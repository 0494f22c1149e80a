// Opens two guides that are the same as far as the visitor's episode, and expects that nothing he
// does can tell them apart.
import random
import test_tabs { becomes_true, wait }
import ./helpers { picture }
import ./rules/entries { Character, Fact, death, disguise, note, relationship }
import ./rules/guide { Guide }
import ./rules/long_serial { long_serial }
import ./rules/model { Model }
import ./rules/sample { saltlight }
import ./rules/stories { Story, episode_count }
import ./twins { in_both, look, open_twins, tour }

with test_tabs

// What becomes of the beliefs that haven't been corrected yet, and of the order of the entries.
// Either all of it goes the other way, or it's drawn from a seed.
type Fate = reversed | drawn(u64)

// `guide` as far as `episode`, and then the `sequel`, in which Aardvark is always met.
fn with_future(guide: Guide, episode: Int, sequel: Guide, fate: Fate) -> Guide {
  var rng = random.new(if fate is :drawn(seed) { seed } else { 0 })
  (next, last) = (episode + 1, guide.episodes.size)
  var characters = guide.characters.filter(it => it.debut <= episode)
  for newcomer in sequel.characters + [Character { name: "Aardvark", debut: 1 }] {
    if characters.any(it => it.name == newcomer.name) { continue }
    characters.push(Character { ..newcomer, debut: max(newcomer.debut, next) })
  }

  var facts = guide.facts.filter(it => it.revealed <= episode).map(fact => {
    if fact.correction is some(made) and made.episode <= episode { return fact }
    ending = if (fact.ending?.episode else next) < next { fact.ending } else { none }
    so_far = Fact { ..fact, ending, correction: none }
    match fate {
      :reversed => if fact.correction is none { so_far.proved_false(next, a_dream) } else { so_far }
      :drawn(_) => with_drawn_turns(so_far, next, last, edit rng)
    }
  })

  for fact in sequel.facts {
    revealed = max(fact.revealed, next)
    ending = if (fact.ending?.episode else 0) > revealed { fact.ending } else { none }
    correction = if fact.last_episode() > revealed { fact.correction } else { none }
    facts.push(Fact { statement: fact.statement, revealed, ending, correction })
  }

  match fate {
    :reversed => (characters, facts) = (characters.reversed(), facts.reversed())
    :drawn(_) => {
      rng.shuffle(edit characters)
      rng.shuffle(edit facts)
    }
  }

  titles: List<Text> = List.filled_by(last, i => if i < episode { guide.episodes[i] } else { "" })
  Guide(guide.title, titles, characters, facts)
}

const a_dream = "It was all a dream."

// The belief may end, and may be proved false, in the episodes from `next` to `last`.
fn with_drawn_turns(belief: Fact, next: Int, last: Int, edit rng: random.Rng) -> Fact {
  var told = belief
  if told.ending is none {
    ends = next + rng.below(last - next + 1)
    if rng.below(2) == 1 { told = told.ended(ends, "Over.") }
  }

  first = max(told.last_episode() + 1, next)
  if first > last or rng.below(2) == 0 { return told }
  told.proved_false(first + rng.below(last - first + 1), a_dream)
}

// The sample as far as `episode`. Then everyone so far is adored by Aardvark, is really Aardvark,
// dreams and dies.
fn dreamed_after(episode: Int) -> Guide {
  met = saltlight.characters.filter(it => it.debut <= episode)
  next = episode + 1
  facts = met.flat_map(it => [
    relationship(next, :love, "Aardvark", "adores", it.name),
    disguise(next, it.name, "Aardvark"),
    note(next, it.name, "Dreams of a compass."),
    death(next, it.name, "Dies in a dream."),
  ])

  cast = met + [Character { name: "Aardvark", debut: next }]
  with_future(saltlight, episode, Guide("Dream", saltlight.episodes, cast, facts), :reversed)
}

// `guide` as far as `episode`, and then another story that's drawn from the seed.
fn drawn_after(guide: Guide, episode: Int, seed: Int) -> Guide {
  with_future(guide, episode, Story.drawn(u64(seed + 1000)).guide(), :drawn(u64(seed)))
}

// Only searches that find someone are tried here. The last test has those that don't.
fn searches_in(guide: Guide, episode: Int) -> List<Text> {
  searches: List<Text> = ["a", "owl"]
  searches.filter(typed => Model(guide, episode).search(typed) != ([], []))
}

test "the page is the same whatever happens in later episodes" {
  set_time_limit(6m)
  episode = each(1..10)
  tabs = open_twins(saltlight, dreamed_after(episode), episode)
  for tab in tabs { tab.set_reduced_motion(true) }  // Otherwise every pick starts a slow glide.
  addresses: List<Text> = ["/?who=Aardvark", "/?who=Pip%20Marlow&to=Isolde%20Thorne"]
  tour(tabs, ["a", "compass", "dream", "heron"], addresses: addresses)
}

test "the other ending does show once it's been watched" {
  tabs = open_twins(saltlight, dreamed_after(4), 5)
  expect picture(tabs[0]) != picture(tabs[1])
}

test "nothing that a visitor does depends on a later episode" {
  set_time_limit(4m)
  seed = each(0..20)
  (guide, episode) = (Story.drawn(u64(seed)).guide(), seed % episode_count)
  tabs = open_twins(guide, drawn_after(guide, episode, seed), episode)
  for button in ["Guides", "Edit", "I’ve watched more"] {
    in_both(tabs, tab => tab.click(button))
    in_both(tabs, tab => tab.press("escape"))
  }

  tour(tabs, searches_in(guide, episode), addresses: ["/?who=Bo&to=Aardvark"])
}

test "nor does what he sees when he looks back" {
  set_time_limit(2m)
  seed = each(20..28)
  (guide, episode) = (Story.drawn(u64(seed)).guide(), 1 + seed % (episode_count - 1))
  tabs = open_twins(guide, drawn_after(guide, episode, seed), episode_count)
  expect look(tabs[0]) != look(tabs[1])
  for tab in tabs {
    tab.set_frame_rate(4)
    tab.type("Look back at an episode", "{episode}")
  }

  wait(2s)
  tour(tabs, searches_in(guide, episode))
}

test "nor do the dialogs for a whole guide, or a search for what's still to come" {
  set_time_limit(2m)
  episode = each(0, 1, 6)
  tabs = open_twins(saltlight, with_future(saltlight, episode, long_serial(10), :drawn(1)), episode)
  in_both(tabs, tab => {
    tab.click("Share")
    expect becomes_true(5s, () => tab.is_enabled("Copy a link"))
  })

  in_both(tabs, tab => {
    tab.click("Copy a link")
    expect becomes_true(5s, () => tab.is_visible("Copied."))
  })

  in_both(tabs, tab => tab.click("Save as a file"))
  expect tabs[0].downloads()[0].name == tabs[1].downloads()[0].name
  in_both(tabs, tab => tab.click("Close"))

  for item in ["Start my own guide", "Open a file", "Remove this guide"] {
    in_both(tabs, tab => tab.click("Guides"))
    in_both(tabs, tab => tab.click(item))
    in_both(tabs, tab => tab.click("Cancel"))
  }

  if episode == 0 { return }
  for typed in ["marina", "aardvark", "person", "dream"] {
    in_both(tabs, tab => tab.type("Search the cast", typed))
  }
}
