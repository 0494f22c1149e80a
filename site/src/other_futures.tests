// Opens two guides that are the same as far as the visitor's episode, and expects that nothing he
// does can tell them apart.
import random
import test_tabs { BrowserTab, becomes_true, css, wait }
import ./helpers { attributes, open_guide, picture }
import ./rules/entries { Character, Fact }
import ./rules/guide { Guide }
import ./rules/long_serial { long_serial }
import ./rules/model { Model }
import ./rules/sample { saltlight }
import ./rules/stories { Story, episode_count }
import ./twins { in_both, look, open_twins, tour }

with test_tabs

// `guide` as far as `episode`, and then the `sequel`. The beliefs that are still standing may end,
// or turn out another way, and it's all entered in another order.
fn with_future(guide: Guide, episode: Int, sequel: Guide, seed: u64) -> Guide {
  var rng = random.new(seed)
  (next, last) = (episode + 1, guide.episodes.size)
  var characters = guide.characters.filter(it => it.debut <= episode)
  for newcomer in sequel.characters + [Character { name: "Aardvark", debut: 1 }] {
    if characters.any(it => it.name == newcomer.name) { continue }
    characters.push(Character { ..newcomer, debut: max(newcomer.debut, next) })
  }

  var facts = guide.facts.filter(it => it.revealed <= episode).map(fact => {
    if fact.correction is some(made) and made.episode <= episode { return fact }
    var told = Fact { ..fact, correction: none }
    if (fact.ending?.episode else next) >= next {
      ends = next + rng.below(last - episode)
      told = if rng.below(2) == 0 {
        Fact { ..told, ending: none }
      } else {
        told.ended(ends, "Over.")
      }
    }

    first = max(told.last_episode() + 1, next)
    if first > last or rng.below(2) == 0 { return told }
    told.proved_false(first + rng.below(last - first + 1), "It was all a dream.")
  })

  for fact in sequel.facts {
    revealed = max(fact.revealed, next)
    ending = if (fact.ending?.episode else 0) > revealed { fact.ending } else { none }
    correction = if fact.last_episode() > revealed { fact.correction } else { none }
    facts.push(Fact { statement: fact.statement, revealed, ending, correction })
  }

  rng.shuffle(edit characters)
  rng.shuffle(edit facts)
  titles: List<Text> = List.filled_by(last, i => if i < episode { guide.episodes[i] } else { "" })
  Guide(guide.title, titles, characters, facts)
}

fn sequel_for(seed: Int) -> Guide { Story.drawn(u64(seed + 1000)).guide() }

// Only searches that find someone are tried here. The last test has those that don't.
fn searches_in(guide: Guide, episode: Int) -> List<Text> {
  searches: List<Text> = ["a", "owl"]
  searches.filter(typed => Model(guide, episode).search(typed) != ([], []))
}

test "nothing that a visitor does depends on a later episode" {
  set_time_limit(4m)
  seed = each(0..20)
  (guide, episode) = (Story.drawn(u64(seed)).guide(), seed % episode_count)
  tabs = open_twins(guide, with_future(guide, episode, sequel_for(seed), u64(seed)), episode)
  for button in ["Guides", "Edit", "I’ve watched more"] {
    in_both(tabs, tab => tab.click(button))
    in_both(tabs, tab => tab.press("escape"))
  }

  tour(tabs, searches_in(guide, episode), addresses: ["/?who=Bo&to=Aardvark"])
}

test "nor does what he sees when he looks back" {
  set_time_limit(2m)
  seed = each(20..28)
  (guide, episode) = (Story.drawn(u64(seed)).guide(), 1 + seed % (episode_count - 1))
  tabs = open_twins(guide, with_future(guide, episode, sequel_for(seed), u64(seed)), episode_count)
  expect look(tabs[0]) != look(tabs[1])
  for tab in tabs {
    tab.set_frame_rate(4)
    tab.type("Look back at an episode", "{episode}")
  }

  wait(2s)
  tour(tabs, searches_in(guide, episode))
}

test "nor do the dialogs for a whole guide, or a search for what's still to come" {
  set_time_limit(2m)
  episode = each(0, 1, 6)
  tabs = open_twins(saltlight, with_future(saltlight, episode, long_serial(10), 1), episode)
  in_both(tabs, tab => {
    tab.click("Share")
    expect becomes_true(5s, () => tab.is_enabled("Copy a link"))
  })

  in_both(tabs, tab => {
    tab.click("Copy a link")
    expect becomes_true(5s, () => tab.is_visible("Copied."))
  })

  in_both(tabs, tab => tab.click("Save as a file"))
  expect tabs[0].downloads()[0].name == tabs[1].downloads()[0].name
  in_both(tabs, tab => tab.click("Close"))

  for item in ["Start my own guide", "Open a file", "Remove this guide"] {
    in_both(tabs, tab => tab.click("Guides"))
    in_both(tabs, tab => tab.click(item))
    in_both(tabs, tab => tab.click("Cancel"))
  }

  if episode == 0 { return }
  for typed in ["marina", "aardvark", "person", "dream"] {
    in_both(tabs, tab => tab.type("Search the cast", typed))
  }
}
