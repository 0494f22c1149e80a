// A statement as a visitor reads it: how it's worded, and where its row leads.
import ./entries { Ending, Statement }
import ./known { Mistake }
import ./web { Link, Web }

// Only a disguise can be `shared`. It then stands, but joins nobody.
type Status = stands | shared | ended | disproved

pub type Sentence { pub readonly statement: Statement, status: Status }

// For something that the visitor believes.
pub fn Sentence.new(web: Web, statement: Statement, ending: Ending?) -> Sentence {
  if ending is not none { return Sentence { statement, status: :ended } }

  is_shared = statement is :disguise(it) and not web.joining.has(it)
  Sentence { statement, status: if is_shared { :shared } else { :stands } }
}

pub fn Sentence.of_link(web: Web, link: Link) -> Sentence {
  Sentence(web, link.tie.statement(), link.ending)
}

pub fn Sentence.of_mistake(mistake: Mistake) -> Sentence {
  Sentence { statement: mistake.statement, status: :disproved }
}

// The words that follow its first name, up to any second one.
pub fn Sentence.phrase(self) -> Str {
  match @statement {
    :relationship(it) => it.phrase
    :disguise(_) => disguise_phrase(@status)
    :note(it) => it.text
    :death(_) => if @status == :ended { "was dead" } else { "is dead" }
  }
}

table disguise_phrase(status: Status) -> Str {
  :stands or :disproved => "is really"
  :shared               => "is worn by"
  :ended                => "was worn by"
}

// A row leads to its first name, or to its second from the profile of whoever has the first. An
// unmasking is about one person, and always leads to the mask. `open` is that profile's position.
pub fn Sentence.leads_to(self, web: Web, open: Size?) -> Str {
  is_unmasking = @statement is :disguise(_) and @status == :stands
  is_open = open is some(position) and web.people[position].goes_by(@statement.subject())
  if is_open and not is_unmasking { @statement.object() } else { @statement.subject() }
}
