// An ending never changes who is the same person, or which of their names is the real one.
import ./entries { Fact }
import ./guide { Guide }
import ./known { Belief, Known, belief_in }
import ./order { beliefs_have_one_order, beliefs_in_order }
import ./web { Web, disguises_in }

pub proof fn an_ending_changes_nobody(guide: Guide, endless: Guide, episode: Size) {
  require endless.characters == guide.characters
  require endless.facts == guide.facts.map(it => Fact { ..it, ending: none })

  claim if Web(Known(guide, episode)) returns ours {
    if Web(Known(endless, episode)) returns theirs {
      ours.people == theirs.people and ours.joining == theirs.joining
    }
  }

  beliefs = Known(guide, episode).beliefs
  the_same_is_believed(guide.facts, episode)
  it_is_in_the_same_order(beliefs)
  it_has_the_same_disguises(beliefs_in_order(beliefs))
  prove Known(endless, episode).characters == Known(guide, episode).characters
  prove Known(endless, episode).beliefs == without_endings(beliefs)
  prove identical(
    disguises_in(beliefs_in_order(Known(endless, episode).beliefs)),
    disguises_in(beliefs_in_order(beliefs)),
  )
}

fn without_endings(beliefs: [Belief]) -> List<Belief> {
  beliefs.map(it => Belief { ..it, ending: none })
}

proof fn the_same_is_believed(facts: [Fact], episode: Size) {
  claim facts.map(it => Fact { ..it, ending: none }).filter_map(it => belief_in(it, episode))
    == without_endings(facts.filter_map(it => belief_in(it, episode)))

  if facts.size > 0 { the_same_is_believed(facts[..facts.size - 1], episode) }
}

// An ending only settles the order of beliefs that are otherwise the same.
proof fn it_is_in_the_same_order(beliefs: [Belief]) {
  claim if beliefs_in_order(beliefs) returns ours {
    if beliefs_in_order(without_endings(beliefs)) returns theirs { theirs == without_endings(ours) }
  }

  if beliefs_in_order(beliefs) returns ours {
    if beliefs_in_order(without_endings(beliefs)) returns theirs {
      reordered(beliefs, ours)
      prove is_permutation(theirs, without_endings(ours))
      prove beliefs_in_order(without_endings(ours)) == without_endings(ours) by {
        stays_in_order(beliefs)
      }

      prove beliefs_in_order(without_endings(ours)) == theirs by {
        beliefs_have_one_order(without_endings(beliefs), without_endings(ours))
      }
    }
  }
}

proof fn reordered(one: [Belief], other: [Belief]) {
  require is_permutation(one, other)
  claim is_permutation(without_endings(one), without_endings(other))
}

proof fn stays_in_order(beliefs: [Belief]) {
  spec sorted = without_endings(beliefs_in_order(beliefs))
  claim beliefs_in_order(sorted) == sorted
}

proof fn it_has_the_same_disguises(beliefs: [Belief]) {
  claim disguises_in(without_endings(beliefs)) == disguises_in(beliefs)
}
