// Small guides for tests to generate. There are few names, words and episodes, so that entries
// often tie, repeat, and name the same people.
import random
import ./entries { Bond, Character, Fact, death, disguise, note, relationship }
import ./guide { Guide }

pub const episode_count = 5

// "Ann" "Lee knows" "Bo" reads the same as "Ann Lee" "knows" "Bo", and the last name has to be
// escaped in an address.
pub const names: List<Text> = ["Ann", "Ann Lee", "Bo", "The Owl", "Éloi", "R&to=Bo #1?"]
pub const wordings: List<Text> = ["knows", "Lee knows", "is really", "fears the Owl"]

pub type Name = Int where 0 <= it < 6
pub type Wording = Int where 0 <= it < 4
pub type Early = Int where 1 <= it < episode_count
pub type Watched = Int where 0 <= it <= episode_count

pub type Saying =
  | relationship(Name, Wording, Bond)
  | disguise(Name)
  | note(Wording)
  | death(Wording)

// The ending and the correction each have how long after the reveal they come, and their words.
pub data Sketch {
  subject: Name,
  saying: Saying,
  revealed: Early,
  ending: (Early, Wording)?,
  correction: (Early, Wording)?,
}

// A character who has no entrance is there from the start, with no description.
pub data Story { entrances: List<(Early, Wording)>, sketches: List<Sketch> }

// A page test is too slow for hundreds of generated stories, so it draws a few full ones by seed.
pub fn Story.drawn(seed: u64) -> Story {
  var rng = random.new(seed), entrances = List<(Early, Wording)>(), sketches = List<Sketch>()
  for _ in names {
    entrances.push((1 + min(rng.below(4), rng.below(4)), rng.below(4)))
  }

  for _ in 0..6 + rng.below(12) {
    saying: Saying = match rng.below(5) {
      0 => :disguise(rng.below(6))
      1 => :note(rng.below(4))
      else => :relationship(rng.below(6), rng.below(4), Bond.all[rng.below(6)])
    }

    correction = maybe_a_turn(edit rng)
    (subject, revealed) = (rng.below(6), 1 + rng.below(4))
    sketches.push(Sketch { subject, saying, revealed, ending: none, correction })
  }

  for _ in 0..2 {
    (subject, revealed) = (rng.below(6), 1 + rng.below(4))
    (saying, correction) = (Saying.death(rng.below(4)), maybe_a_turn(edit rng))
    sketches.push(Sketch { subject, saying, revealed, ending: none, correction })
  }

  for edit sketch in sketches { sketch.ending = maybe_a_turn(edit rng) }

  Story { entrances, sketches }
}

fn maybe_a_turn(edit rng: random.Rng) -> (Early, Wording)? {
  if rng.below(3) == 0 { (1 + rng.below(3), rng.below(4)) } else { none }
}

pub fn Story.guide(self) -> Guide {
  characters = List.filled_by(names.size, i => match @entrances.get(i) {
    some((debut, about)) => Character { name: names[i], debut, about: wordings[about] }
    none => Character { name: names[i], debut: 1 }
  })

  titles: List<Text> = List.filled_by(episode_count, i => "Part {i + 1}")
  Guide("Stories", titles, characters, @sketches.map(it => it.fact(characters)))
}

// A fact waits until its characters have been met.
fn Sketch.fact(self, characters: [Character]) -> Fact {
  one = characters[@subject]
  other = match @saying {
    :relationship(object, _, _) | :disguise(object) => characters[object]
    :note(_) | :death(_) => one
  }

  revealed = max(@revealed, max(one.debut, other.debut))
  var fact = match @saying {
    :relationship(_, phrase, bond) =>
      relationship(revealed, bond, one.name, wordings[phrase], other.name)
    :disguise(_) => disguise(revealed, one.name, other.name)
    :note(text) => note(revealed, one.name, wordings[text])
    :death(how) => death(revealed, one.name, wordings[how])
  }

  if @correction is some((lasts, truth)) {
    fact = fact.proved_false(min(revealed + lasts, episode_count), wordings[truth])
  }

  (lasts, outcome) = @ending else return fact
  ends = min(revealed + lasts, (fact.correction?.episode else episode_count + 1) - 1)
  if ends > revealed { fact.ended(ends, wordings[outcome]) } else { fact }
}
