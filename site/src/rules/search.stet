// Finds people by their names, their descriptions and what's believed about them.
import text_search { contains, equals_no_case, fold }
import unicode
import ./entries { Character, Note }
import ./known { each_name_has_one_face }
import ./web { Person, Web }

// `face` is the identity that matched, and `reason` is the text that did, unless its name did.
pub data Match { face: Character, real_name: Text, reason: Text? }

// Each person is listed once at most, under the name that's nearest to what was typed. Matches by
// name come first, and a whole name before those.
pub fn search(web: Web, typed: Str) -> List<Match> {
  claim every found in result {
    any person in web.people { is_match_for(found, person, web, unicode.trim(typed)) }
  }

  // Nobody who answers to it is left out.
  claim every person in web.people {
    if answers_to(person, web, unicode.trim(typed)) {
      any found in result { found.real_name == person.name }
    }
  }

  claim result.size == web.people.count(person => answers_to(person, web, unicode.trim(typed)))
  claim every i in 1..result.size { result[i - 1].reason is none or result[i].reason is not none }

  // The harm that mustn't happen: he types the whole of a name, and Enter picks another.
  claim every person in web.people {
    every face in person.faces {
      if contains(face.name, unicode.trim(typed)) {
        result.first() is some(first) and is_as_near(first, face, unicode.trim(typed))
      }
    }
  }

  query = unicode.trim(typed)
  best_first(matches_in(web, query), query)
}

fn matches_in(web: Web, query: Str) -> List<Match> {
  claim result.size == web.people.count(person => answers_to(person, web, query))
  claim every found in result {
    any person in web.people { is_match_for(found, person, web, query) }
  }

  claim every person in web.people {
    if answers_to(person, web, query) {
      any found in result { found.real_name == person.name }
    }
  }

  claim every person in web.people {
    every face in person.faces {
      if contains(face.name, query) {
        any found in result { is_as_near(found, face, query) }
      }
    }
  }

  web.people.filter_map(person => match_of(web, person, query))
}

fn best_first(matches: [Match], query: Str) -> List<Match> {
  claim is_permutation(result, matches)
  claim every i in 1..result.size { result[i - 1].reason is none or result[i].reason is not none }
  claim every it in matches {
    if it.reason is none {
      result.first() is some(first) and is_as_near(first, it.face, query)
    }
  }

  matches.sorted_by(
    it => (it.reason is not none, distance(it.face.name, query), fold(it.face.name))
  )
}

// How far a name is from what was typed: not at all, by its capitals, by its accents, or by more.
fn distance(name: Str, query: Str) -> Int {
  claim result >= 0 and (result == 0) == (name == query)
  claim (result <= 1) == (name == query or equals_no_case(name, query))

  if name == query { return 0 }
  if equals_no_case(name, query) { return 1 }
  if fold(name) == fold(query) { 2 } else { 3 }
}

spec fn is_as_near(found: Match, other: Character, query: Str) -> Bool {
  found.reason is none and distance(found.face.name, query) <= distance(other.name, query)
}

// A face's description, and the notes about it that still stand, are all that's searched besides
// its name.
spec fn is_said_of(face: Character, text: Text, web: Web) -> Bool {
  text == face.about
    or any belief in web.standing { belief.statement == :note(Note { name: face.name, text }) }
}

spec fn answers_to(person: Person, web: Web, query: Str) -> Bool {
  any face in person.faces {
    contains(face.name, query)
      or any text: Text { is_said_of(face, text, web) and contains(text, query) }
  }
}

spec fn is_match_for(found: Match, person: Person, web: Web, query: Str) -> Bool {
  found.real_name == person.name and person.faces.has(found.face) and match found.reason {
    none => contains(found.face.name, query)
    some(text) => is_said_of(found.face, text, web) and contains(text, query)
  }
}

fn match_of(web: Web, person: Person, query: Str) -> Match? {
  proved require each_name_has_one_face(person.faces)
  claim (result is not none) == answers_to(person, web, query)
  claim if result is some(found) { is_match_for(found, person, web, query) }
  claim every face in person.faces {
    if contains(face.name, query) { result is some(found) and is_as_near(found, face, query) }
  }

  faces = [person.real_face()] + person.masks()
  named = faces.filter(face => contains(face.name, query))
  if named.min_by(face => distance(face.name, query)) is some(face) {
    return Match { face, real_name: person.name, reason: none }
  }

  for done, face in faces {
    invariant every earlier in faces[..done] {
      every text: Text {
        not (is_said_of(earlier, text, web) and contains(text, query))
      }
    }

    if texts_about(web, face).first_where(text => contains(text, query)) is some(reason) {
      return Match { face, real_name: person.name, reason }
    }
  }

  none
}

fn texts_about(web: Web, face: Character) -> List<Text> {
  claim every text: Text { result.has(text) == is_said_of(face, text, web) }

  [face.about] + web.standing.filter_map(belief => match belief.statement {
    :note(note) if note.name == face.name => note.text
    else => none
  })
}
