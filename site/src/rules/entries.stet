// The things that an author enters. They refer to one another by name and have no ids, since even
// a serial number would hint at how many entries are still hidden.
import json { Json }

pub const max_episodes = 2000

pub type Episode = Int where 1 <= it <= max_episodes

// One identity, as the audience first meets it. A disguise is a Character like any other, so that
// nothing about it can give it away.
pub data Character { name: Text, debut: Episode, about: Text = "", emblem: Text = "" }
  where not name.is_empty()

pub table Bond | label: Str {
  family       | "Family"
  love         | "Love"
  friendship   | "Friends"
  rivalry      | "Enemies"
  work         | "Work"
  other        | "Other"
}

// It reads as a sentence, as in "Wren" "is the daughter of" "Tobias".
pub data Relationship { from: Text, phrase: Text, to: Text, bond: Bond }
pub data Disguise { mask: Text, wearer: Text }
pub data Note { name: Text, text: Text }
pub data Death { name: Text, how: Text = "" }

pub type Statement = relationship(Relationship) | disguise(Disguise) | note(Note) | death(Death)

// The episode that proves a statement false, and what the audience learns instead.
pub data Correction { episode: Episode, truth: Text = "" }

// The episode in which something that was true stops being so, and what happens.
pub data Ending { episode: Episode, outcome: Text = "" }

pub data Fact {
  statement: Statement,
  revealed: Episode,
  ending: Ending? = none,
  correction: Correction? = none,
} where is_in_order(revealed, ending, correction)

pub Character is Json
pub Statement is Json { tag = :member("type") }
pub Fact is Json

pub fn is_in_order(revealed: Episode, ending: Ending?, correction: Correction?) -> Bool {
  if ending is some(end) and end.episode <= revealed { return false }
  if correction is some(later) { later.episode > (ending?.episode else revealed) } else { true }
}

// The first name in the statement.
pub fn Statement.subject(self) -> Str {
  match self {
    :relationship(it) => it.from
    :disguise(it) => it.mask
    :note(it) => it.name
    :death(it) => it.name
  }
}

// The second name. A note or a death has only one, which is both its subject and its object.
pub fn Statement.object(self) -> Str {
  match self {
    :relationship(it) => it.to
    :disguise(it) => it.wearer
    :note(it) => it.name
    :death(it) => it.name
  }
}

pub fn Statement.mentions(self, name: Str) -> Bool {
  claim result == match self {
    :relationship(it) => it.from == name or it.to == name
    :disguise(it) => it.mask == name or it.wearer == name
    :note(it) => it.name == name
    :death(it) => it.name == name
  }

  @subject() == name or @object() == name
}

pub fn Statement.sentence(self) -> Text {
  match self {
    :relationship(it) => "{it.from} {it.phrase} {it.to}"
    :disguise(it) => "{it.mask} is really {it.wearer}"
    :note(it) => "{it.name}: {it.text}"
    :death(it) => "{it.name} is dead"
  }
}

// Tells apart two statements that read alike, such as one sentence entered as Love and as Work.
pub fn Statement.sort_key(self) -> (Int, Str, Str, Str, Int) {
  match self {
    :relationship(it) => (0, it.from, it.phrase, it.to, Int(it.bond))
    :disguise(it) => (1, it.mask, "", it.wearer, 0)
    :note(it) => (2, it.name, it.text, "", 0)
    :death(it) => (3, it.name, it.how, "", 0)
  }
}

pub fn Statement.renamed(self, before: Str, after: Str) -> Statement {
  // The name changes wherever it stands, and nothing else does.
  claim match (self, result) {
    (:relationship(was), :relationship(now)) => now.from == swapped(was.from, before, after)
      and now.to == swapped(was.to, before, after)
      and now.phrase == was.phrase
      and now.bond == was.bond
    (:disguise(was), :disguise(now)) => now.mask == swapped(was.mask, before, after)
      and now.wearer == swapped(was.wearer, before, after)
    (:note(was), :note(now)) =>
      now.name == swapped(was.name, before, after) and now.text == was.text
    (:death(was), :death(now)) =>
      now.name == swapped(was.name, before, after) and now.how == was.how
    else => false
  }

  subject: Text = if @subject() == before { after } else { @subject() }
  object: Text = if @object() == before { after } else { @object() }
  match self {
    :relationship(it) => :relationship(Relationship { ..it, from: subject, to: object })
    :disguise(_) => :disguise(Disguise { mask: subject, wearer: object })
    :note(it) => :note(Note { ..it, name: subject })
    :death(it) => :death(Death { ..it, name: subject })
  }
}

spec fn swapped(name: Str, before: Str, after: Str) -> Str {
  if name == before { after } else { name }
}

// The last episode that has anything to say about the fact.
pub fn Fact.last_episode(self) -> Episode {
  // So a serial that reaches it isn't cut short of any of these.
  claim result == max(@revealed, max(@ending?.episode else 1, @correction?.episode else 1))

  @correction?.episode else @ending?.episode else @revealed
}

// Whether the two tell a reader the same thing in one episode. A death is the same whatever its
// words.
pub fn Fact.repeats(self, other: Fact) -> Bool {
  @revealed == other.revealed and match (@statement, other.statement) {
    (:death(one), :death(another)) => one.name == another.name
    else => @statement == other.statement
  }
}

pub fn Fact.ended(self, episode: Episode, outcome: Str) -> Fact {
  Fact { ..self, ending: Ending { episode, outcome } }
}

pub fn Fact.proved_false(self, episode: Episode, truth: Str) -> Fact {
  Fact { ..self, correction: Correction { episode, truth } }
}

pub fn relationship(revealed: Episode, bond: Bond, from: Str, phrase: Str, to: Str) -> Fact {
  Fact { statement: :relationship(Relationship { from, phrase, to, bond }), revealed }
}

pub fn disguise(revealed: Episode, mask: Str, wearer: Str) -> Fact {
  Fact { statement: :disguise(Disguise { mask, wearer }), revealed }
}

pub fn note(revealed: Episode, name: Str, text: Str) -> Fact {
  Fact { statement: :note(Note { name, text }), revealed }
}

pub fn death(revealed: Episode, name: Str, how: Str) -> Fact {
  Fact { statement: :death(Death { name, how }), revealed }
}
