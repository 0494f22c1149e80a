import ./entries { Character }
import ./sample { saltlight }

fn problem_with(draft: FactDraft) -> Text {
  _ = draft.read(saltlight) catch problem { return problem.message }
  ""
}

test "a fact that's opened and saved again is unchanged" {
  for fact in saltlight.facts { expect FactDraft.of(fact).read(saltlight) == fact }
}

test "each mistake has its own explanation" {
  good = FactDraft {
    kind: :relationship,
    subject: "nobody ",
    words: "likes",
    object: "Pip Marlow",
    revealed: 5,
  }

  expect good.read(saltlight).statement.sentence() == "Nobody likes Pip Marlow"
  expect problem_with(FactDraft { ..good, object: "" }) == "Choose a character for each name."
  expect problem_with(FactDraft { ..good, object: "Pip" })
    .starts_with("There’s no character called Pip.")
  expect problem_with(FactDraft { ..good, object: "NOBODY" }) == "Choose two different characters."
  expect problem_with(FactDraft { ..good, words: " " }).starts_with("Say how they’re related")
  expect problem_with(FactDraft { ..good, kind: :note, words: "" }) == "Write the note."
  expect problem_with(FactDraft { ..good, revealed: none }) == "Enter an episode from 1 to 10."
  expect problem_with(FactDraft { ..good, is_false: true }) == "Say which episode proves it false."
  expect problem_with(FactDraft { ..good, is_false: true, corrected: 5 })
    == "It can only be proved false after episode 5."
}

test "a correction that was typed and then unticked is dropped" {
  draft = FactDraft { kind: :note, subject: "Nobody", words: "Hums.", revealed: 5, corrected: 2 }
  expect draft.read(saltlight).correction is none
}

test "so is an ending" {
  draft = FactDraft { kind: :note, subject: "Nobody", words: "Hums.", revealed: 5, ends: 2 }
  expect draft.read(saltlight).ending is none
}

// Names that are made of these often match each other, or hold one another.
const name_parts: List<Text> = ["e", "é", "E", "É", "n", " e"]

type NamePart = Int where 0 <= it < 6

fn name_from(parts: [NamePart]) -> Text { "R{parts.map(it => name_parts[it]).join("")}" }

test "Enter picks whoever Save would take the typed name to mean" (cast: List<List<NamePart>>) {
  names = Set.of(cast.map(parts => name_from(parts))).into_list()
  guide = Guide("Owls", [""], names.map(name => Character { name, debut: 1 }))
  for name in names {
    expect names_to_offer(name, guide).first() == name
    for typed in [copy name, name.lower_ascii(), " {name} "] {
      offered = names_to_offer(typed, guide)
      expect offered.first() == read_name(typed, guide)
      expect offered.sorted() == names.filter(it => text_search.contains(it, typed.trim())).sorted()
    }
  }
}
