// The promise that the page makes, in a visitor's terms. Each lemma takes two guides that differ
// only in something later than the visitor's episode, and shows that he's given the very same
// Known, or layout, for both. So nothing that's worked out from it can tell him which guide he has.
import ./entries { Character, Fact }
import ./guide { Guide }
import ./known { Known }
import ./layout { layouts_up_to }

pub proof fn a_later_character_changes_nothing(
  without: Guide,
  including: Guide,
  place: Size,
  later: Character,
  episode: Size,
) {
  require later.debut > episode and place <= without.characters.size
  require including.characters
    == without.characters[..place] + [later] + without.characters[place..]
  require including.facts == without.facts and including.episodes == without.episodes

  claim Known(including, episode) == Known(without, episode)
}

// This covers relationships, notes, disguises and deaths alike.
pub proof fn a_later_fact_changes_nothing(
  without: Guide,
  including: Guide,
  place: Size,
  later: Fact,
  episode: Size,
) {
  require later.revealed > episode and place <= without.facts.size
  require including.facts == without.facts[..place] + [later] + without.facts[place..]
  require including.characters == without.characters and including.episodes == without.episodes

  claim Known(including, episode) == Known(without, episode)

  // Cut at the same place, the two lists can be compared piece by piece.
  prove without.facts == without.facts[..place] + without.facts[place..]
}

pub proof fn a_false_belief_looks_like_a_true_one(
  when_true: Guide,
  when_false: Guide,
  place: Size,
  belief: Fact,
  episode: Size,
) {
  require belief.correction is some(correction) and correction.episode > episode
  require when_false.facts.get(place) == belief
  require when_true.facts
    == when_false.facts[..place]
      + [Fact { ..belief, correction: none }]
      + when_false.facts[place + 1..]
  require when_true.characters == when_false.characters
  require when_true.episodes == when_false.episodes

  claim Known(when_false, episode) == Known(when_true, episode)
}

pub proof fn a_later_ending_changes_nothing(
  lasting: Guide,
  ending: Guide,
  place: Size,
  fact: Fact,
  episode: Size,
) {
  require fact.ending is some(end) and end.episode > episode
  require ending.facts.get(place) == fact
  require lasting.facts
    == ending.facts[..place] + [Fact { ..fact, ending: none }] + ending.facts[place + 1..]
  require lasting.characters == ending.characters and lasting.episodes == ending.episodes

  claim Known(ending, episode) == Known(lasting, episode)
}

pub proof fn later_titles_change_nothing(one: Guide, other: Guide, episode: Size) {
  require episode <= one.episodes.size and episode <= other.episodes.size
  require one.episodes[..episode] == other.episodes[..episode]
  require one.characters == other.characters and one.facts == other.facts

  claim Known(one, episode) == Known(other, episode)
}

// The layout is the one thing that's made from more than one Known. If two guides have looked the
// same in every episode up to the one that's shown, then so does the layout. That holds even for a
// visitor who has watched further, and is looking back.
//
// `the_same_story_has_the_same_layout` doesn't say all of this. It asks that the guides' entries
// agree, and stops at a serial's last episode. This asks only that the Knowns do, which is what the
// lemmas above give, and holds for any episode.
pub proof fn the_layout_never_looks_ahead(
  one: Guide,
  other: Guide,
  watched_of_one: Size,
  watched_of_other: Size,
  episode: Size,
) {
  require episode <= watched_of_one and episode <= watched_of_other
  require every earlier in 1..=episode { identical(Known(one, earlier), Known(other, earlier)) }

  claim if layouts_up_to(one, watched_of_one) returns ours {
    if layouts_up_to(other, watched_of_other) returns theirs {
      identical(ours[episode], theirs[episode])
    }
  }

  if episode > 0 {
    the_layout_never_looks_ahead(one, other, watched_of_one, watched_of_other, episode - 1)
  }
}
