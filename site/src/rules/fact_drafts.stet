// The form for a relationship, a disguise, a note or a death, which share most of their fields.
import text_search
import ./drafts { Field, Problem, read_episode, require_text, spelling_of, tidy }
import ./entries {
  Bond, Correction, Death, Disguise, Ending, Episode, Fact, Note, Relationship, Statement,
}
import ./guide { Guide }

pub type Kind = relationship | disguise | note | death

pub fn kind_of(statement: Statement) -> Kind {
  match statement {
    :relationship(_) => :relationship
    :disguise(_) => :disguise
    :note(_) => :note
    :death(_) => :death
  }
}

pub data FactDraft {
  kind: Kind,
  subject: Text = "",
  words: Text = "",
  object: Text = "",
  bond: Bond = :friendship,
  revealed: Int? = none,
  has_ending: Bool = false,
  ends: Int? = none,
  outcome: Text = "",
  is_false: Bool = false,
  corrected: Int? = none,
  truth: Text = "",
}

pub fn FactDraft.of(fact: Fact) -> FactDraft {
  claim result.revealed == fact.revealed and result.corrected == fact.correction?.episode
  claim result.is_false == (fact.correction is not none)
  claim result.ends == fact.ending?.episode and result.has_ending == (fact.ending is not none)

  draft = FactDraft {
    kind: kind_of(fact.statement),
    subject: fact.statement.subject(),
    object: fact.statement.object(),
    revealed: fact.revealed,
    has_ending: fact.ending is not none,
    ends: fact.ending?.episode,
    outcome: fact.ending?.outcome else "",
    is_false: fact.correction is not none,
    corrected: fact.correction?.episode,
    truth: fact.correction?.truth else "",
  }

  match fact.statement {
    :relationship(it) => FactDraft { ..draft, words: it.phrase, bond: it.bond }
    :disguise(_) => draft
    :note(it) => FactDraft { ..draft, words: it.text }
    :death(it) => FactDraft { ..draft, words: it.how }
  }
}

// `before` is the fact that's being edited.
pub fn FactDraft.read(self, guide: Guide, before: Fact? = none) -> Fact fails Problem {
  // A fact is saved with the episodes that were typed.
  claim if succeeds { @revealed == result.revealed }
  claim if succeeds {
    if result.correction is some(later) {
      @is_false and @corrected == later.episode
    } else {
      not @is_false
    }
  }

  claim if succeeds {
    if result.ending is some(end) { @has_ending and @ends == end.episode } else { not @has_ending }
  }

  // The harm that mustn't happen: only some of what was typed is saved.
  claim if succeeds { has_all_of(result.statement, @words) }
  claim if succeeds and result.ending is some(end) { end.outcome == tidy(@outcome) }
  claim if succeeds and result.correction is some(later) { later.truth == tidy(@truth) }

  original = if before is some(fact) { FactDraft.of(fact) } else { FactDraft { kind: @kind } }
  statement = @read_statement(guide, original.words)
  revealed = read_episode(@revealed, guide)
  ending = @read_ending(revealed, guide, original.outcome)
  if not @is_false { return Fact { statement, revealed, ending } }

  if @corrected is none {
    fail Problem { message: "Say which episode proves it false." }
  }

  corrected = read_episode(@corrected, guide)
  if corrected <= revealed {
    fail Problem { message: "It can only be proved false after episode {revealed}." }
  }

  if ending is some(end) and end.episode >= corrected {
    fail Problem { message: "It can only end before episode {corrected}, which proves it false." }
  }

  correction = Correction { episode: corrected, truth: Field.truth.read(@truth, original.truth) }
  Fact { statement, revealed, ending, correction }
}

spec fn has_all_of(statement: Statement, words: Str) -> Bool {
  match statement {
    :relationship(it) => it.phrase == tidy(words)
    :disguise(_) => true
    :note(it) => it.text == tidy(words)
    :death(it) => it.how == tidy(words)
  }
}

fn FactDraft.read_ending(self, revealed: Episode, guide: Guide, original: Str) -> Ending?
    fails Problem {
  if not @has_ending { return none }
  if @ends is none { fail Problem { message: "Say which episode it ends in." } }

  episode = read_episode(@ends, guide)
  if episode <= revealed {
    fail Problem { message: "It can only end after episode {revealed}." }
  }

  Ending { episode, outcome: Field.outcome.read(@outcome, original) }
}

fn FactDraft.read_statement(self, guide: Guide, original: Str) -> Statement fails Problem {
  subject = read_name(@subject, guide)
  if @kind == :death {
    return :death(Death { name: subject, how: Field.how.read(@words, original) })
  }

  if @kind == :note {
    require_text(@words, "Write the note.")
    return :note(Note { name: subject, text: Field.note.read(@words, original) })
  }

  object = read_name(@object, guide)
  if subject == object { fail Problem { message: "Choose two different characters." } }
  if @kind == :disguise { return :disguise(Disguise { mask: subject, wearer: object }) }

  require_text(@words, "Say how they’re related, as in “is the sister of”.")
  phrase = Field.phrase.read(@words, original)
  :relationship(Relationship { from: subject, phrase, to: object, bond: @bond })
}

fn read_name(typed: Str, guide: Guide) -> Text fails Problem {
  require_text(typed, "Choose a character for each name.")
  name = tidy(typed)
  spelling_of(typed, guide) else spelling_of(name, guide) else fail Problem {
    message: "There’s no character called {name}. Add them under Characters first.",
  }
}

// What a name's field offers. Enter picks the first, so a whole name comes before any other.
pub fn names_to_offer(typed: Str, guide: Guide) -> List<Text> {
  names = guide.characters.map(it => it.name).filter(it => text_search.contains(it, typed.trim()))
  if typed.is_blank() { return names }

  whole_name = spelling_of(typed, guide) else spelling_of(tidy(typed), guide) else ""
  names.sorted_by(it => (it != whole_name, it.size))
}
