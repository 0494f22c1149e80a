import test_tabs { BrowserTab, css, wait }
import ./helpers { attributes, open_editor, open_guide, pick, picture, sample_at, sentences, watch }
import ./rules/entries { Character, Fact, death, disguise, note, relationship }
import ./rules/guide { Guide }
import ./rules/long_serial { long_serial }
import ./rules/sample { saltlight }
import ./twins { open_twins, tour }

with test_tabs

// The sample as far as `episode`, and then a different story. Every belief that's still standing
// turns out the other way, and other people are unmasked. It's entered in another order, too.
fn with_another_ending(episode: Int) -> Guide {
  next = episode + 1
  met = saltlight.characters.filter(it => it.debut <= episode)
  var facts = saltlight.facts.filter(it => it.revealed <= episode).map(fact => {
    so_far = if (fact.ending?.episode else 0) > episode {
      Fact { ..fact, ending: none }
    } else {
      fact
    }

    match fact.correction {
      none => so_far.proved_false(next, "It was all a dream.")
      some(correction) if correction.episode > episode => Fact { ..so_far, correction: none }
      some(_) => fact
    }
  })

  for character in met {
    facts.push(relationship(next, :love, "Aardvark", "adores", character.name))
    facts.push(disguise(next, character.name, "Aardvark"))
    facts.push(note(next, character.name, "Dreams of a compass."))
    facts.push(death(next, character.name, "Dies in a dream."))
  }

  titles: List<Text> = List.filled_by(10, i => if i < episode { saltlight.episodes[i] } else { "" })
  characters = met + [Character { name: "Aardvark", debut: next }]
  Guide("Saltlight", titles, characters.reversed(), facts.reversed())
}

test "the page is the same whatever happens in later episodes" {
  set_time_limit(3m)
  episode = each(1..10)
  tabs = open_twins(saltlight, with_another_ending(episode), episode)
  for tab in tabs { tab.set_reduced_motion(true) }  // Otherwise every pick starts a slow glide.
  tour(tabs, ["a", "compass", "dream", "heron"], addresses: [
    "/?who=Aardvark", "/?who=Pip%20Marlow&to=Isolde%20Thorne",
  ])
}

test "the other ending does show once it's been watched" {
  expect picture(open_guide(with_another_ending(4), 5, "other"))
    != picture(open_guide(saltlight, 5, "real"))
}

test "looking back shows the picture that a newcomer to that episode gets" {
  tab = sample_at(10)
  tab.type("Look back at an episode", "5")
  wait(1s)
  expect picture(tab) == picture(open_guide(saltlight, 5, "newcomer"))
}

test "a newcomer to the sample soon sees an ending and a faked death" {
  tab = sample_at(2)
  expect sentences(tab, "Deaths") == ["Tobias Ashby is dead"]
  watch(tab, 3)
  expect sentences(tab, "No longer") == ["Felix Dray is courting Isolde Thorne"]
  expect attributes(tab, ".token.dead", "aria-label") == ["Tobias Ashby, dead"]
  watch(tab, 6)
  expect sentences(tab, "Turned out false").has("Tobias Ashby is dead")
  expect tab.count(css(".dead")) == 0
}

test "the reader and the editor fit a phone" {
  tab = sample_at(10)
  tab.resize(360, 740)
  wait(1s)
  pick(tab, "Wren Ashby")
  expect tab.is_visible("First seen in episode 1") and not tab.overflows_horizontally(css("html"))
  open_editor(tab)
  for section in ["Characters", "Relationships", "Disguises", "Notes", "Deaths", "Episodes"] {
    tab.click(section)
    expect not tab.overflows_horizontally(css("html"))
  }
}

test "no run of clicks and keys breaks the page" {
  set_time_limit(3m)
  tab = sample_at(7)
  if each(false, true) { open_editor(tab) }
  tab.run_random_steps(120)
}

test "a long serial opens, and can be looked back through" {
  set_time_limit(2m)
  tab = open_guide(long_serial(200), 200, "fan")
  expect tab.texts(css(".counts dd"))[0] == "191"
  tab.type("Look back at an episode", "60")
  expect tab.texts(css(".counts dd"))[0] == "58"
}
