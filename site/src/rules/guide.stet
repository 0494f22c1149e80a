// A whole guide, spoilers and all, and the changes that its author can make to it.
import json { Json }
import ./entries { Character, Episode, Fact, max_episodes }

// Each episode's title, which may be blank.
pub type Titles = List<Text> where 1 <= it.size <= max_episodes

pub type Guide {
  pub readonly title: Text,
  pub readonly episodes: Titles,
  pub readonly characters: List<Character>,
  pub readonly facts: List<Fact>,
}
  claim has_unique_names(@characters)
  // No fact names someone before the audience has met them.
  claim every fact in @facts { is_introduced(fact, @characters) }
  claim every character in @characters { character.debut <= @episodes.size }
  claim every fact in @facts { fact.last_episode() <= @episodes.size }

pub Guide is Json { is_saved = true }

// What everyone can see of a guide.
pub data Serial { title: Text, episode_count: Episode }

pub fn Guide.serial(self) -> Serial { Serial { title: @title, episode_count: @episodes.size } }

pub type Refusal =
  | name_taken(name: Text)
  | not_met_yet(name: Text, fact: Fact)
  | past_the_end(episode: Int)
  | already_there
  | gone
  | miscounted

fn has_unique_names(characters: [Character]) -> Bool {
  characters.all(one => characters.count(other => other.name == one.name) == 1)
}

pub fn is_met(characters: [Character], name: Str, episode: Int) -> Bool {
  characters.any(character => character.name == name and character.debut <= episode)
}

pub fn is_introduced(fact: Fact, characters: [Character]) -> Bool {
  is_met(characters, fact.statement.subject(), fact.revealed)
    and is_met(characters, fact.statement.object(), fact.revealed)
}

// Every change goes through here, so it's the one place that has to check the rules.
pub fn Guide.new(
  title: Str,
  take episodes: Titles,
  take characters: List<Character> = [],
  take facts: List<Fact> = [],
) -> Guide fails Refusal {
  claim succeeds
    == (has_unique_names(old characters)
      and (every character in old characters { character.debut <= (old episodes).size })
      and every fact in old facts {
        is_introduced(fact, old characters) and fact.last_episode() <= (old episodes).size
      })

  claim if succeeds { result.title == title and result.episodes == old episodes }
  claim if succeeds {
    result.characters == old characters and result.facts == old facts
  }

  for one in characters {
    if characters.count(it => it.name == one.name) != 1 { fail Refusal.name_taken(one.name) }
    if one.debut > episodes.size { fail Refusal.past_the_end(one.debut) }
  }

  for fact in facts { check_fact(fact, characters, episodes.size) }

  Guide { title, episodes, characters, facts }
}

fn check_fact(fact: Fact, characters: [Character], episode_count: Int) fails Refusal {
  claim succeeds == (is_introduced(fact, characters) and fact.last_episode() <= episode_count)

  (subject, object) = (fact.statement.subject(), fact.statement.object())
  if not is_met(characters, subject, fact.revealed) { fail Refusal.not_met_yet(subject, fact) }
  if not is_met(characters, object, fact.revealed) { fail Refusal.not_met_yet(object, fact) }
  if fact.last_episode() > episode_count { fail Refusal.past_the_end(fact.last_episode()) }
}

pub fn Guide.blank(title: Str, episode_count: Episode) -> Guide {
  claim result.characters.is_empty() and result.episodes.all(it => it.is_empty())
  claim result.episodes.size == episode_count

  Guide { title, episodes: List.filled(episode_count, ""), characters: [], facts: [] }
}

// An entry is found by its whole value, so that a form which was opened before another tab changed
// the entry is refused, and doesn't overwrite that change.
pub type Change =
  | add_character(Character)
  | replace_character(before: Character, after: Character)
  // `entry_count` is how many entries the author was told would go too.
  | remove_character(name: Text, entry_count: Int)
  | add_fact(Fact)
  | replace_fact(before: Fact, after: Fact)
  | remove_fact(Fact)
  | describe(before: Serial, after: Serial)
  | name_episode(episode: Episode, title: Text)

pub fn Guide.changed(self, change: Change) -> Guide fails Refusal {
  claim succeeds == is_allowed(change, self)
  claim if succeeds { is_carried_out(change, self, result) }

  // The harm that mustn't happen: an entry that the author didn't touch is lost, or has its reveal,
  // its ending or its correction moved.
  claim if succeeds {
    every character in @characters {
      is_aimed_at_character(change, character) or result.characters.has(character)
    }
  }

  claim if succeeds {
    every fact in @facts {
      is_aimed_at_fact(change, fact) or any kept in result.facts {
        kept.revealed == fact.revealed
          and kept.ending == fact.ending
          and kept.correction == fact.correction
          and (kept.statement == fact.statement
            or (change is :replace_character(before, _) and fact.statement.mentions(before.name)))
      }
    }
  }

  claim if succeeds {
    every i, title in @episodes {
      title.is_empty()
        or result.episodes.get(i) == title
        or (change is :name_episode(episode, _) and episode == i + 1)
    }
  }

  // Nor is the serial's title or length changed by someone who hasn't seen what it is now.
  claim if succeeds and (result.title != @title or result.episodes.size != @episodes.size) {
    change is :describe(seen, _) and seen.title == @title and seen.episode_count == @episodes.size
  }

  // Nor does a character take along more entries than the author was told of.
  claim if succeeds and change is :remove_character(_, entry_count) {
    @facts.size - result.facts.size == entry_count
  }

  // Nor does an edit make a reader hear anything twice, which would set it apart from the rest.
  claim if succeeds and says_nothing_twice(@facts) { says_nothing_twice(result.facts) }
  claim if succeeds and says_nothing_twice(@facts) and nobody_dies_twice(@facts) {
    nobody_dies_twice(result.facts)
  }

  match change {
    :add_character(character) => Guide(@title, @episodes, @characters + [character], @facts)
    :replace_character(before, after) => @with_character_replaced(before, after)
    :remove_character(name, entry_count) => {
      if @entries_about(name) != entry_count { fail Refusal.miscounted }
      @without_character(name)
    }
    :add_fact(fact) => {
      if @facts.any(it => it.repeats(fact)) { fail Refusal.already_there }
      @with_facts(@facts + [fact])
    }
    :replace_fact(before, after) => {
      if not @facts.has(before) { fail Refusal.gone }
      if @facts.any(it => it != before and it.repeats(after)) { fail Refusal.already_there }
      @with_facts(@facts.map(fact => if fact == before { after } else { fact }))
    }
    :remove_fact(unwanted) => @with_facts(@facts.filter(fact => fact != unwanted))
    :describe(before, after) => @with_serial_replaced(before, after)
    :name_episode(episode, title) => {
      if episode > @episodes.size { fail Refusal.past_the_end(episode) }
      titles =
        List.filled_by(@episodes.size, i => if i + 1 == episode { title } else { @episodes[i] })
      Guide(@title, titles, @characters, @facts)
    }
  }
}

spec fn says_nothing_twice(facts: [Fact]) -> Bool {
  every later in 0..facts.size {
    every earlier in 0..later {
      facts[earlier].statement != facts[later].statement
        or facts[earlier].revealed != facts[later].revealed
    }
  }
}

// That's in one episode, whatever the words on how.
spec fn nobody_dies_twice(facts: [Fact]) -> Bool {
  every later in 0..facts.size {
    every earlier in 0..later {
      if facts[earlier].statement is :death(one) and facts[later].statement is :death(other) {
        one.name != other.name or facts[earlier].revealed != facts[later].revealed
      }
    }
  }
}

spec fn is_aimed_at_character(change: Change, character: Character) -> Bool {
  match change {
    :replace_character(before, _) => character == before
    :remove_character(name, _) => character.name == name
    else => false
  }
}

spec fn is_aimed_at_fact(change: Change, fact: Fact) -> Bool {
  match change {
    :replace_fact(target, _) | :remove_fact(target) => fact == target
    :remove_character(name, _) => fact.statement.mentions(name)
    else => false
  }
}

// A change is refused only if it would break a guide's rules, repeat a fact, or overwrite or
// remove entries that have changed meanwhile.
spec fn is_allowed(change: Change, guide: Guide) -> Bool {
  match change {
    :add_character(character) => character.debut <= guide.episodes.size
      and every other in guide.characters { other.name != character.name }
    :replace_character(before, after) => guide.characters.has(before)
      and after.debut <= guide.episodes.size
      and (every other in guide.characters { other == before or other.name != after.name })
      and every fact in guide.facts {
        if fact.statement.mentions(before.name) { after.debut <= fact.revealed }
      }
    :add_fact(fact) => fits(fact, guide) and every other in guide.facts { not other.repeats(fact) }
    :replace_fact(before, after) => guide.facts.has(before)
      and fits(after, guide)
      and every other in guide.facts { other == before or not other.repeats(after) }
    :remove_character(name, entry_count) =>
      entry_count == guide.facts.count(it => it.statement.mentions(name))
    :remove_fact(_) => true
    :describe(before, after) => before == guide.serial()
      and (every i, title in guide.episodes { i < after.episode_count or title.is_empty() })
      and (every character in guide.characters { character.debut <= after.episode_count })
      and every fact in guide.facts { fact.last_episode() <= after.episode_count }
    :name_episode(episode, _) => episode <= guide.episodes.size
  }
}

spec fn fits(fact: Fact, guide: Guide) -> Bool {
  is_introduced(fact, guide.characters) and fact.last_episode() <= guide.episodes.size
}

// Each part of the guide is just as it was, but for what the change asks.
spec fn is_carried_out(change: Change, was: Guide, now: Guide) -> Bool {
  now.title == (if change is :describe(_, after) { after.title } else { was.title })
    and now.episodes.size
      == (if change is :describe(_, after) { after.episode_count } else { was.episodes.size })
    and (every i, title in now.episodes {
      title
        == if change is :name_episode(episode, named) and episode == i + 1 {
          named
        } else {
          was.episodes.get(i) else ""
        }
    })
    and now.characters == match change {
      :add_character(character) => was.characters + [character]
      :replace_character(before, after) =>
        was.characters.map(it => if it == before { after } else { it })
      :remove_character(name, _) => was.characters.filter(it => it.name != name)
      else => was.characters
    }
    and now.facts == match change {
      :replace_character(before, after) =>
        was.facts.map(it => Fact { ..it, statement: it.statement.renamed(before.name, after.name) })
      :remove_character(name, _) => was.facts.filter(it => not it.statement.mentions(name))
      :add_fact(fact) => was.facts + [fact]
      :replace_fact(before, after) => was.facts.map(it => if it == before { after } else { it })
      :remove_fact(fact) => was.facts.filter(it => it != fact)
      else => was.facts
    }
}

fn Guide.with_facts(self, take facts: List<Fact>) -> Guide fails Refusal {
  Guide(@title, @episodes, @characters, facts)
}

fn Guide.with_character_replaced(self, before: Character, after: Character) -> Guide fails Refusal {
  claim if succeeds and nobody_dies_twice(@facts) { nobody_dies_twice(result.facts) }

  if not @characters.has(before) { fail Refusal.gone }
  characters = @characters.map(it => if it == before { after } else { it })
  facts = @facts.map(it => Fact { ..it, statement: it.statement.renamed(before.name, after.name) })
  guide = Guide(@title, @episodes, characters, facts)

  // The new name was free, so two deaths can't come to share it.
  prove every it in @characters { it.name != after.name or it == before }
  prove every fact in @facts {
    if fact.statement is :death(it) { it.name != after.name or it.name == before.name }
  }

  guide
}

fn Guide.with_serial_replaced(self, before: Serial, after: Serial) -> Guide fails Refusal {
  if before != @serial() { fail Refusal.gone }
  if @episodes.find_last_where(it => not it.is_empty()) is some(last)
      and last >= after.episode_count {
    fail Refusal.past_the_end(last + 1)
  }

  titles: Titles = List.filled_by(after.episode_count, i => @episodes.get(i) else "")
  Guide(after.title, titles, @characters, @facts)
}

pub fn Guide.entries_about(self, name: Str) -> Size {
  @facts.count(it => it.statement.mentions(name))
}

fn Guide.without_character(self, name: Str) -> Guide fails Refusal {
  claim if succeeds and nobody_dies_twice(@facts) { nobody_dies_twice(result.facts) }
  claim if succeeds { @facts.size - result.facts.size == @entries_about(name) }

  characters = @characters.filter(it => it.name != name)
  Guide(@title, @episodes, characters, @facts.filter(it => not it.statement.mentions(name)))
}
