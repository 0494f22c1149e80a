// The promise in its widest form. If two guides tell the same story as far as an episode, a visitor
// who's there is shown the same web and the same layout, whichever one he has.
import ./entries { Character, Correction, Fact }
import ./guide { Guide }
import ./known { Belief, Known, Mistake, belief_in, mistake_in }
import ./layout { layouts_up_to }
import ./order
import ./web { Web }

// They may have been entered in any order, and may go on in any way at all.
spec fn agree_up_to(one: Guide, other: Guide, episode: Int) -> Bool {
  0 <= episode <= min(one.episodes.size, other.episodes.size)
    and one.episodes[..episode] == other.episodes[..episode]
    and is_permutation(cast_so_far(one.characters, episode), cast_so_far(other.characters, episode))
    and is_permutation(facts_so_far(one.facts, episode), facts_so_far(other.facts, episode))
}

spec fn cast_so_far(characters: [Character], episode: Int) -> [Character] {
  characters.filter(it => it.debut <= episode)
}

spec fn facts_so_far(facts: [Fact], episode: Int) -> [Fact] {
  facts.filter(it => it.revealed <= episode).map(it => as_of(it, episode))
}

// An ending or a correction that's still to come hasn't happened.
spec fn as_of(fact: Fact, episode: Int) -> Fact {
  if fact.ending is some(end) and end.episode > episode {
    Fact { ..fact, ending: none, correction: none }
  } else if fact.correction is some(later) and later.episode > episode {
    Fact { ..fact, correction: none }
  } else {
    fact
  }
}

pub proof fn the_same_story_has_the_same_web(one: Guide, other: Guide, episode: Size) {
  require agree_up_to(one, other, episode)

  claim if Web(Known(one, episode)) returns ours {
    if Web(Known(other, episode)) returns theirs { ours == theirs }
  }

  ours = Known(one, episode)
  theirs = Known(other, episode)
  only_the_facts_so_far_count(one.facts, episode)
  only_the_facts_so_far_count(other.facts, episode)
  reordered(facts_so_far(one.facts, episode), facts_so_far(other.facts, episode))
  order.characters_have_one_order(ours.characters, theirs.characters)
  order.beliefs_have_one_order(ours.beliefs, theirs.beliefs)
  order.mistakes_have_one_order(ours.mistakes, theirs.mistakes)
}

// That holds even for a visitor who has watched further, and is looking back.
pub proof fn the_same_story_has_the_same_layout(
  one: Guide,
  other: Guide,
  watched_of_one: Size,
  watched_of_other: Size,
  episode: Size,
) {
  require episode <= watched_of_one and episode <= watched_of_other
  require agree_up_to(one, other, episode)

  claim if layouts_up_to(one, watched_of_one) returns ours {
    if layouts_up_to(other, watched_of_other) returns theirs {
      identical(ours[episode], theirs[episode])
    }
  }

  if episode > 0 {
    the_same_story_has_the_same_web(one, other, episode)
    agreed_before(one, other, episode)
    the_same_story_has_the_same_layout(one, other, watched_of_one, watched_of_other, episode - 1)
  }
}

proof fn agreed_before(one: Guide, other: Guide, episode: Size) {
  require episode > 0 and agree_up_to(one, other, episode)

  claim agree_up_to(one, other, episode - 1)

  cut_twice(one.characters, one.facts, episode)
  cut_twice(other.characters, other.facts, episode)
}

proof fn cut_twice(characters: [Character], facts: [Fact], episode: Size) {
  claim cast_so_far(cast_so_far(characters, episode), episode - 1)
    == cast_so_far(characters, episode - 1)
  claim facts_so_far(facts_so_far(facts, episode), episode - 1) == facts_so_far(facts, episode - 1)
}

spec fn beliefs_among(facts: [Fact]) -> [Belief] {
  facts
    .filter(it => it.correction is none)
    .map(it => Belief { statement: it.statement, since: it.revealed, ending: it.ending })
}

spec fn mistakes_among(facts: [Fact]) -> [Mistake] {
  facts.filter(it => it.correction is not none).map(it => Mistake {
    statement: it.statement,
    since: it.revealed,
    correction: it.correction else Correction { episode: 1 },
  })
}

proof fn only_the_facts_so_far_count(facts: [Fact], episode: Size) {
  claim facts.filter_map(it => belief_in(it, episode))
    == beliefs_among(facts_so_far(facts, episode))
  claim facts.filter_map(it => mistake_in(it, episode))
    == mistakes_among(facts_so_far(facts, episode))

  if facts.size > 0 {
    only_the_facts_so_far_count(facts[..facts.size - 1], episode)
  }
}

proof fn reordered(one: [Fact], other: [Fact]) {
  require is_permutation(one, other)
  claim is_permutation(beliefs_among(one), beliefs_among(other))
  claim is_permutation(mistakes_among(one), mistakes_among(other))
}
