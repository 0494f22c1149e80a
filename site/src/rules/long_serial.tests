import random
import ./entries { Character, Fact, disguise, relationship }
import ./guide { Guide }

// A guide as large as a devoted fan might write, with `count` characters and as many episodes.
pub fn long_serial(count: Size) -> Guide {
  var rng = random.new(7), facts = List<Fact>()
  names = List.filled_by(count, i => "Person {i + 1}")
  for i in 1..count {
    for _ in 0..2 {
      other = if rng.below(3) == 0 { rng.below(min(i, 8)) } else { max(i - 1 - rng.below(9), 0) }
      fact = relationship(i + 1, :friendship, names[i], "knows", names[other])
      facts.push(
        if rng.below(9) == 0 and i + 9 < count { fact.proved_false(i + 9, "") } else { fact }
      )
    }

    if i % 20 == 0 { facts.push(disguise(i + 1, names[i - 3], names[i - 11])) }
  }

  characters = List.filled_by(count, i => Character { name: names[i], debut: i + 1 })
  Guide("The Long Serial", List.filled(count, ""), characters, facts)
}
