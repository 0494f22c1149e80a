// Works out who is marked as dead.
import ./web { Person, Web }

// Every name of each person who goes by the name in a death that stands.
pub fn names_of_the_dead(web: Web) -> Set<Text> {
  claim every name: Text {
    result.has(name) == any person in web.people { person.goes_by(name) and is_dead(person, web) }
  }

  named = Set.of(web.standing.filter_map(belief => match belief.statement {
    :death(death) => death.name
    else => none
  }))

  dead = web.people.filter(person => person.faces.any(face => named.has(face.name)))
  Set.of(dead.flat_map(person => person.faces.map(face => face.name)))
}

spec fn is_dead(person: Person, web: Web) -> Bool {
  any belief in web.standing { belief.statement is :death(it) and person.goes_by(it.name) }
}
