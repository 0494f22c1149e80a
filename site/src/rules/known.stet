// What someone who has watched up to one episode could know. This is the only way from a guide to
// a visitor's screen: the web, the counts, the search and the layout are all made from a Known.
import ./entries { Character, Correction, Ending, Fact, Statement }
import ./guide { Guide, is_met }

// A belief has nowhere to say whether it's true, so one that's false can't look any different.
// It has its `ending` only once that has come.
pub data Belief { statement: Statement, since: Int, ending: Ending? = none }
pub data Mistake { statement: Statement, since: Int, correction: Correction }

pub type Known {
  // This is 0 for someone who hasn't started.
  pub readonly episode: Size,
  pub readonly titles: List<Text>,
  pub readonly characters: List<Character>,
  pub readonly beliefs: List<Belief>,
  pub readonly mistakes: List<Mistake>,
}
  // It holds nothing from a later episode.
  claim @titles.size <= @episode
  claim every character in @characters { character.debut <= @episode }
  claim every belief in @beliefs { belief.since <= @episode }
  claim every belief in @beliefs {
    if belief.ending is some(end) { belief.since < end.episode <= @episode }
  }
  claim every mistake in @mistakes { mistake.since < mistake.correction.episode <= @episode }
  claim each_name_has_one_face(@characters)
  // No belief gives away the name of someone who's still to come.
  claim every belief in @beliefs {
    is_met(@characters, belief.statement.subject(), @episode)
      and is_met(@characters, belief.statement.object(), @episode)
  }
  // Nor does any mistake.
  claim every mistake in @mistakes {
    is_met(@characters, mistake.statement.subject(), @episode)
      and is_met(@characters, mistake.statement.object(), @episode)
  }

pub spec fn each_name_has_one_face(characters: [Character]) -> Bool {
  every one in characters {
    every other in characters { one.name != other.name or one == other }
  }
}

pub fn Known.new(guide: Guide, episode: Size) -> Known {
  claim result.episode == episode
  claim result.titles == guide.episodes[..min(episode, guide.episodes.size)]
  claim every character: Character {
    result.characters.has(character)
      == (guide.characters.has(character) and character.debut <= episode)
  }

  // The beliefs are exactly the facts that have been revealed and not yet proved false.
  claim every belief: Belief {
    result.beliefs.has(belief) == any fact in guide.facts {
      belief.statement == fact.statement
        and belief.since == fact.revealed
        and belief.ending == (if has_ended_by(fact, episode) { fact.ending } else { none })
        and is_believed_at(fact, episode)
    }
  }

  // The mistakes are exactly the facts that have been proved false.
  claim every mistake: Mistake {
    result.mistakes.has(mistake) == any fact in guide.facts {
      fact.statement == mistake.statement
        and fact.revealed == mistake.since
        and fact.correction == mistake.correction
        and mistake.correction.episode <= episode
    }
  }

  // Nothing is there twice, so the counts are right too.
  claim result.characters.size == guide.characters.count(it => it.debut <= episode)
  claim result.beliefs.size == guide.facts.count(it => is_believed_at(it, episode))
  claim result.mistakes.size
    == guide.facts.count(it => it.correction is some(later) and later.episode <= episode)

  Known {
    episode,
    titles: guide.episodes[..min(episode, guide.episodes.size)],
    characters: guide.characters.filter(character => character.debut <= episode),
    beliefs: guide.facts.filter_map(fact => belief_in(fact, episode)),
    mistakes: guide.facts.filter_map(fact => mistake_in(fact, episode)),
  }
}

// Whether a fact has been revealed, and not yet proved false.
pub spec fn is_believed_at(fact: Fact, episode: Int) -> Bool {
  fact.revealed <= episode
    and (if fact.correction is some(correction) { episode < correction.episode })
}

pub spec fn has_ended_by(fact: Fact, episode: Int) -> Bool {
  fact.ending is some(end) and end.episode <= episode
}

pub spec fn stands_at(fact: Fact, episode: Int) -> Bool {
  is_believed_at(fact, episode) and not has_ended_by(fact, episode)
}

internal fn belief_in(fact: Fact, episode: Int) -> Belief? {
  if fact.revealed > episode or mistake_in(fact, episode) is not none { return none }
  ending = if fact.ending is some(end) and end.episode <= episode { fact.ending } else { none }
  Belief { statement: fact.statement, since: fact.revealed, ending }
}

internal fn mistake_in(fact: Fact, episode: Int) -> Mistake? {
  correction = try fact.correction
  if correction.episode > episode { return none }
  Mistake { statement: fact.statement, since: fact.revealed, correction }
}
