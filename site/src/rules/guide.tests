import ./entries { disguise, note, relationship }

const ann = Character { name: "Ann", debut: 1 }
const bo = Character { name: "Bo", debut: 3 }
const owl = Character { name: "The Owl", debut: 2 }
const rivals = relationship(3, :rivalry, "Bo", "hunts", "The Owl")

fn small() -> Guide {
  facts: List<Fact> = [rivals, disguise(4, "The Owl", "Ann"), note(2, "The Owl", "Flies.")]
  Guide("Owls", ["One", "", "", "", "Five"], [ann, bo, owl], facts)
}

fn sentences(guide: Guide) -> List<Text> { guide.facts.map(it => it.statement.sentence()) }

test "a fact can't come before either of its characters" {
  for (from, to) in [("Ann", "Bo"), ("Bo", "Ann")] {
    early = relationship(2, :love, from, "loves", to)
    expect small().changed(:add_fact(early)) fails Refusal.not_met_yet("Bo", _)
    expect small().changed(:add_fact(Fact { ..early, revealed: 3 })).facts.size == 4
  }

  later = Character { ..bo, debut: 4 }
  expect small().changed(:replace_character(bo, later)) fails Refusal.not_met_yet("Bo", _)
}

test "a name is used once, and so is a fact" {
  expect small().changed(:add_character(Character { ..ann, debut: 2 })) fails Refusal.name_taken(_)
  expect small().changed(:replace_character(bo, ann)) fails Refusal.name_taken("Ann")
  expect small().changed(:add_fact(rivals)) fails Refusal.already_there
  expect small().changed(:replace_fact(small().facts[1], rivals)) fails Refusal.already_there
  expect small().changed(:replace_fact(rivals, rivals)) == small()
}

test "a fact can be marked false or told again later, but not copied with another outcome" {
  doubted = rivals.proved_false(5, "")
  expect small().changed(:add_fact(doubted)) fails Refusal.already_there
  expect small().changed(:add_fact(rivals.ended(5, ""))) fails Refusal.already_there
  expect small().changed(:replace_fact(small().facts[1], doubted)) fails Refusal.already_there
  expect small().changed(:replace_fact(rivals, doubted)).facts[0] == doubted
  expect small().changed(:add_fact(Fact { ..rivals, revealed: 4 })).facts.size == 4
}

test "a guide that was saved with such a copy is still read, and can be mended" {
  doubled = small().with_facts([rivals, rivals.proved_false(5, "")])
  expect json.try_decode<Guide>(json.encode(doubled)) == doubled
  expect doubled.changed(:remove_fact(rivals)).facts == [rivals.proved_false(5, "")]
}

test "a new name goes into every fact" {
  guide = small().changed(:replace_character(owl, Character { ..owl, name: "The Bat" }))
  expect sentences(guide) == ["Bo hunts The Bat", "The Bat is really Ann", "The Bat: Flies."]
}

test "a character's facts go with them, and the others stay" {
  guide = small().changed(:remove_character("Ann", 1))
  expect guide.characters == [bo, owl]
  expect sentences(guide) == ["Bo hunts The Owl", "The Owl: Flies."]
}

test "an entry that has changed meanwhile isn't overwritten" {
  guide = small().changed(:remove_character("Bo", 1))
  expect guide.changed(:replace_character(bo, bo)) fails Refusal.gone
  expect guide.changed(:replace_fact(rivals, rivals)) fails Refusal.gone
}

fn resized(guide: Guide, episode_count: Episode) -> Guide {
  guide.changed(:describe(guide.serial(), Serial { title: "Bats", episode_count }))
}

test "the serial can grow, but can't shrink past what's entered" {
  expect resized(small(), 6).episodes == ["One", "", "", "", "Five", ""]
  expect resized(small(), 4) fails Refusal.past_the_end(5)
  untitled = small().changed(:name_episode(5, ""))
  expect resized(untitled, 4).episodes == ["One", "", "", ""]
  expect resized(untitled, 3) fails Refusal.past_the_end(4)
  outlasting = note(1, "Ann", "Hums.").proved_false(6, "")
  expect small().changed(:add_fact(outlasting)) fails Refusal.past_the_end(6)
  expect resized(untitled.with_facts([rivals.ended(5, "")]), 4) fails Refusal.past_the_end(5)
  expect small().changed(:name_episode(2, "Two")).episodes == ["One", "Two", "", "", "Five"]
}

test "a file that breaks a rule isn't read" {
  text = json.encode(small())
  expect json.try_decode<Guide>(text) == small()
  expect json.try_decode<Guide>(text.replace(`"debut":3`, `"debut":4`)) is none
  expect json.try_decode<Guide>(text.replace(`"wearer":"Ann"`, `"wearer":"Cy"`)) is none
  backward = `"revealed":4,"correction":{"episode":4}`
  expect json.try_decode<Guide>(text.replace(`"revealed":4`, backward)) is none
}

test "a file is read only if each ending comes after its reveal, and before its correction" {
  text = json.encode(small().with_facts([note(2, "Ann", "Hums.").ended(3, "").proved_false(5, "")]))
  for ends in 1..=6 {
    guide = json.try_decode<Guide>(text.replace(`"episode":3`, `"episode":` + "{ends}"))
    expect (guide is not none) == (ends is 3 | 4)
  }
}
