// The order in which a visitor is shown things: by episode, and then by their words. No two
// different things tie, since a tie would leave them in the order that they were entered.
import ./entries { Character }
import ./known { Belief, Mistake }

pub fn characters_in_order(characters: [Character]) -> List<Character> {
  characters.sorted_by(it => (it.debut, it.name[..], it.about[..], it.emblem[..]))
}

pub fn beliefs_in_order(beliefs: [Belief]) -> List<Belief> {
  beliefs.sorted_by(
    it => (
      it.since,
      it.statement.sentence(),
      it.statement.sort_key(),
      it.ending?.episode else 0,
      it.ending?.outcome else "",
    )
  )
}

pub fn mistakes_in_order(mistakes: [Mistake]) -> List<Mistake> {
  mistakes.sorted_by(
    it => (
      it.since,
      it.statement.sentence(),
      it.statement.sort_key(),
      it.correction.episode,
      it.correction.truth[..],
    )
  )
}

pub proof fn characters_have_one_order(one: [Character], other: [Character]) {
  require is_permutation(one, other)
  claim characters_in_order(one) == characters_in_order(other)
}

pub proof fn beliefs_have_one_order(one: [Belief], other: [Belief]) {
  require is_permutation(one, other)
  claim beliefs_in_order(one) == beliefs_in_order(other)
}

pub proof fn mistakes_have_one_order(one: [Mistake], other: [Mistake]) {
  require is_permutation(one, other)
  claim mistakes_in_order(one) == mistakes_in_order(other)
}
