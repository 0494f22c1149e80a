import ./entries { note }

fn small() -> Guide {
  characters: List<Character> = [
    Character { name: "Ann", debut: 1 },
    Character { name: "Bo", debut: 3 },
  ]
  lie = note(2, "Ann", "Drowned.").proved_false(4, "She swam.")
  Guide("Owls", ["One", "Two", "Three", "Four"], characters, [lie, note(3, "Bo", "Rows.")])
}

fn believed(episode: Size) -> List<Text> {
  Known(small(), episode).beliefs.map(it => it.statement.sentence())
}

test "someone who hasn't started knows nothing" {
  known = Known(small(), 0)
  expect known.titles == [] and known.characters == [] and known.beliefs == []
}

test "characters and titles arrive with their episodes" {
  expect Known(small(), 2).characters.map(it => it.name) == ["Ann"]
  expect Known(small(), 3).characters.map(it => it.name) == ["Ann", "Bo"]
  expect Known(small(), 2).titles == ["One", "Two"]
}

test "a false belief is held from its reveal until its correction" {
  expect believed(1) == []
  expect believed(2) == ["Ann: Drowned."]
  expect believed(3) == ["Ann: Drowned.", "Bo: Rows."]
  expect believed(4) == ["Bo: Rows."]
  expect Known(small(), 3).mistakes == []
  expect Known(small(), 4).mistakes.map(it => it.correction.truth) == ["She swam."]
}

test "an ending isn't known until its episode, and is forgotten with a correction" {
  fact = note(1, "Ann", "Hums.").ended(3, "She stops.").proved_false(4, "")
  guide = small().changed(:replace_fact(small().facts[0], fact))
  for (episode, outcomes) in [(2, "none"), (3, "She stops. none"), (4, "none")] {
    beliefs = Known(guide, episode).beliefs
    expect beliefs.map(it => it.ending?.outcome else "none").join(" ") == outcomes
  }
}
