// What a visitor knows about one person, under all of their known names.
import ./entries { Statement }
import ./known { Belief, Mistake }
import ./web { Link, Person, Web }

pub data Profile {
  person: Person,
  unmaskings: List<Belief>,
  shared_masks: List<Belief>,
  deaths: List<Belief>,
  notes: List<Belief>,
  relationships: List<Link>,
  ended: List<Belief>,
  mistakes: List<Mistake>,
}

pub fn Profile.new(web: Web, position: Size) -> Profile {
  person = web.people[position]
  beliefs = web.standing.filter(it => is_about(it.statement, person))
  Profile {
    person,
    unmaskings: web.unmaskings().filter(it => is_about(it.statement, person)),
    shared_masks: web.shared_masks().filter(it => is_about(it.statement, person)),
    deaths: beliefs.filter(it => it.statement is :death(_)),
    notes: beliefs.filter(it => it.statement is :note(_)),
    relationships: web.relationships_of(position),
    ended: web.ended.filter(it => is_about(it.statement, person)),
    mistakes: web.mistakes.filter(it => is_about(it.statement, person)),
  }
}

fn is_about(statement: Statement, person: Person) -> Bool {
  person.goes_by(statement.subject()) or person.goes_by(statement.object())
}
