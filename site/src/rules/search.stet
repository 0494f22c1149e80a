// Finds people by their names, their descriptions and what's believed about them.
import text_search { contains, fold }
import unicode
import ./entries { Character }
import ./web { Person, Web }

// `face` is the identity that matched, and `reason` is the text that did, unless its name did.
pub data Match { face: Character, real_name: Text, reason: Text? }

// Each person is listed once at most. Matches by name come first.
pub fn search(web: Web, typed: Str) -> List<Match> {
  query = unicode.trim(typed)
  web.people
    .filter_map(person => match_of(web, person, query))
    .sorted_by(it => (it.reason is not none, fold(it.face.name)))
}

fn match_of(web: Web, person: Person, query: Str) -> Match? {
  faces = [person.real_face()] + person.masks()
  if faces.first_where(face => contains(face.name, query)) is some(face) {
    return Match { face, real_name: person.name, reason: none }
  }

  for face in faces {
    if texts_about(web, face).first_where(text => contains(text, query)) is some(reason) {
      return Match { face, real_name: person.name, reason }
    }
  }

  none
}

fn texts_about(web: Web, face: Character) -> List<Text> {
  [face.about] + web.beliefs.filter_map(belief => match belief.statement {
    :note(note) if note.name == face.name => note.text
    else => none
  })
}
