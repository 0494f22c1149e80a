// Works out who is marked as dead.
import ./could_know { each_belief_is_a_fact }
import ./entries { Character }
import ./guide { Guide }
import ./identities { are_chained }
import ./known { Belief, Known, each_name_has_one_face, stands_at }
import ./web { Person, Web, are_grouped }

// Every name of each person who goes by the name in a death that stands.
pub fn names_of_the_dead(web: Web) -> Set<Text> {
  claim every name: Text {
    result.has(name) == any person in web.people { person.goes_by(name) and is_dead(person, web) }
  }

  named = names_in_deaths(web.standing)
  var names = Set<Text>()
  for done, person in web.people {
    invariant every name: Text {
      names.has(name) == any it in web.people[..done] { it.goes_by(name) and is_dead(it, web) }
    }

    prove person.faces.any(face => named.has(face.name)) == is_dead(person, web)
    if not person.faces.any(face => named.has(face.name)) { continue }
    for face in person.faces { names.add(face.name) }
  }

  names
}

fn names_in_deaths(beliefs: [Belief]) -> Set<Text> {
  claim every name: Text {
    result.has(name) == any belief in beliefs { belief.statement is :death(it) and it.name == name }
  }

  var names = Set<Text>()
  for belief in beliefs {
    if belief.statement is :death(it) { names.add(it.name) }
  }

  names
}

spec fn is_dead(person: Person, web: Web) -> Bool {
  any belief in web.standing { belief.statement is :death(it) and person.goes_by(it.name) }
}

// The harm that mustn't happen: someone is marked for a death that isn't theirs as far as he knows,
// or that's still to come, or is over or false. Nor is anyone missed.
pub proof fn a_death_marks_whoever_he_knows_by_that_name(
  guide: Guide,
  episode: Size,
  character: Character,
) {
  require guide.characters.has(character)

  claim if Web(Known(guide, episode)) returns web and names_of_the_dead(web) returns dead {
    dead.has(character.name)
      == (character.debut <= episode and any fact in guide.facts {
        fact.statement is :death(it)
          and stands_at(fact, episode)
          and are_chained(web.joining, character.name, it.name)
      })
  }

  if Web(Known(guide, episode)) returns web and names_of_the_dead(web) returns _ {
    known = Known(guide, episode)
    each_belief_is_a_fact(guide, episode)
    prove every fact in guide.facts {
      if stands_at(fact, episode) {
        web.standing.has(Belief { statement: fact.statement, since: fact.revealed })
      }
    }

    prove every belief in web.standing {
      if belief.statement is :death(it) {
        any met in known.characters { met.name == it.name }
      }
    }

    each_name_is_used_once(guide)
    the_mark_follows_the_disguises(web, known.characters, character)
  }
}

proof fn each_name_is_used_once(guide: Guide) { claim each_name_has_one_face(guide.characters) }

proof fn the_mark_follows_the_disguises(web: Web, met: [Character], character: Character) {
  require are_grouped(web.people, met, web.joining)
  require every other in met { other.name != character.name or other == character }
  require every belief in web.standing {
    if belief.statement is :death(it) {
      any other in met { other.name == it.name }
    }
  }

  claim if names_of_the_dead(web) returns dead {
    dead.has(character.name)
      == (met.has(character) and any belief in web.standing {
        belief.statement is :death(it) and are_chained(web.joining, character.name, it.name)
      })
  }
}
