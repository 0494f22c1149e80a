// The promise that the page makes, in a visitor's terms. Each lemma takes two guides that differ
// only in something later than the visitor's episode, and shows that he's given the very same
// Known for both. So nothing that's worked out from it can tell him which guide he has.
import ./chain { shortest_chain }
import ./entries { Character, Fact }
import ./guide { Guide }
import ./known { Known, belief_in, has_ended_by, is_believed_at, stands_at }
import ./layout { layouts_up_to }
import ./web { Web }

pub proof fn a_later_character_changes_nothing(
  without: Guide,
  including: Guide,
  place: Size,
  later: Character,
  episode: Size,
) {
  require later.debut > episode and place <= without.characters.size
  require including.characters
    == without.characters[..place] + [later] + without.characters[place..]
  require including.facts == without.facts and including.episodes == without.episodes

  claim Known(including, episode) == Known(without, episode)
}

// This covers relationships, notes, disguises and deaths alike.
pub proof fn a_later_fact_changes_nothing(
  without: Guide,
  including: Guide,
  place: Size,
  later: Fact,
  episode: Size,
) {
  require later.revealed > episode and place <= without.facts.size
  require including.facts == without.facts[..place] + [later] + without.facts[place..]
  require including.characters == without.characters and including.episodes == without.episodes

  claim Known(including, episode) == Known(without, episode)

  // Cut at the same place, the two lists can be compared piece by piece.
  prove without.facts == without.facts[..place] + without.facts[place..]
}

pub proof fn a_false_belief_looks_like_a_true_one(
  when_true: Guide,
  when_false: Guide,
  place: Size,
  belief: Fact,
  episode: Size,
) {
  require belief.correction is some(correction) and correction.episode > episode
  require when_false.facts.get(place) == belief
  require when_true.facts
    == when_false.facts[..place]
      + [Fact { ..belief, correction: none }]
      + when_false.facts[place + 1..]
  require when_true.characters == when_false.characters
  require when_true.episodes == when_false.episodes

  claim Known(when_false, episode) == Known(when_true, episode)
}

pub proof fn a_later_ending_changes_nothing(
  lasting: Guide,
  ending: Guide,
  place: Size,
  fact: Fact,
  episode: Size,
) {
  require fact.ending is some(end) and end.episode > episode
  require ending.facts.get(place) == fact
  require lasting.facts
    == ending.facts[..place] + [Fact { ..fact, ending: none }] + ending.facts[place + 1..]
  require lasting.characters == ending.characters and lasting.episodes == ending.episodes

  claim Known(ending, episode) == Known(lasting, episode)
}

pub proof fn later_titles_change_nothing(one: Guide, other: Guide, episode: Size) {
  require episode <= one.episodes.size and episode <= other.episodes.size
  require one.episodes[..episode] == other.episodes[..episode]
  require one.characters == other.characters and one.facts == other.facts

  claim Known(one, episode) == Known(other, episode)
}

// The layout is the one thing that's made from more than one Known. If two guides have looked the
// same in every episode up to the one that's shown, then so does the layout. That holds even for a
// visitor who has watched further, and is looking back.
pub proof fn the_layout_never_looks_ahead(
  one: Guide,
  other: Guide,
  watched_of_one: Size,
  watched_of_other: Size,
  episode: Size,
) {
  require episode <= watched_of_one and episode <= watched_of_other
  require every earlier in 1..=episode { identical(Known(one, earlier), Known(other, earlier)) }

  claim if layouts_up_to(one, watched_of_one) returns ours {
    if layouts_up_to(other, watched_of_other) returns theirs {
      identical(ours[episode], theirs[episode])
    }
  }

  if episode > 0 {
    the_layout_never_looks_ahead(one, other, watched_of_one, watched_of_other, episode - 1)
  }
}

// The harm that mustn't happen: a line or a face in the web that he couldn't know of. Nor is any
// left out.
pub proof fn the_web_is_what_he_could_know(guide: Guide, episode: Size) {
  claim if Web(Known(guide, episode)) returns web {
    every link in web.relationships {
      any fact in guide.facts {
        fact.statement == link.tie.statement() and stands_at(fact, episode)
      }
    }
  }

  claim if Web(Known(guide, episode)) returns web {
    every link in web.mask_links {
      any fact in guide.facts {
        fact.statement == link.tie.statement() and stands_at(fact, episode)
      }
    }
  }

  claim if Web(Known(guide, episode)) returns web {
    every person in web.people {
      every face in person.faces { guide.characters.has(face) and face.debut <= episode }
    }
  }

  claim if Web(Known(guide, episode)) returns web {
    web.relationships.size
      == guide.facts.count(it => it.statement is :relationship(_) and stands_at(it, episode))
  }

  claim if Web(Known(guide, episode)) returns web {
    web.people.size + web.mask_count() == guide.characters.count(it => it.debut <= episode)
  }

  relationships_are_counted(guide.facts, episode)
  each_belief_is_a_fact(guide, episode)
}

// Nor is a step of a connection ever something that's still to come, or that has been proved false.
// It's marked as ended just when it has ended.
pub proof fn a_step_is_what_he_could_know(guide: Guide, episode: Size, from: Size, to: Size) {
  claim if Web(Known(guide, episode)) returns web {
    if shortest_chain(web, from, to) returns some(steps) {
      every step in steps {
        any fact in guide.facts {
          fact.statement == step.link.tie.statement()
            and is_believed_at(fact, episode)
            and step.link.has_ended() == has_ended_by(fact, episode)
        }
      }
    }
  }

  each_belief_is_a_fact(guide, episode)
}

proof fn each_belief_is_a_fact(guide: Guide, episode: Size) {
  claim if Web(Known(guide, episode)) returns web {
    every belief in web.standing {
      any fact in guide.facts {
        fact.statement == belief.statement and stands_at(fact, episode)
      }
    }
  }

  claim if Web(Known(guide, episode)) returns web {
    every belief in web.ended {
      any fact in guide.facts {
        fact.statement == belief.statement
          and is_believed_at(fact, episode)
          and has_ended_by(fact, episode)
      }
    }
  }
}

proof fn relationships_are_counted(facts: [Fact], episode: Size) {
  claim facts
      .filter_map(it => belief_in(it, episode))
      .count(it => it.statement is :relationship(_) and it.ending is none)
    == facts.count(it => it.statement is :relationship(_) and stands_at(it, episode))

  if facts.size > 0 { relationships_are_counted(facts[..facts.size - 1], episode) }
}
