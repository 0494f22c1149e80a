// What an author has typed into a form, and how it becomes an entry.
import text_search
import unicode
import ./entries { Character, Episode, max_episodes }
import ./guide { Guide, Refusal, Serial }

// Why a form can't be saved, as a sentence for its author.
pub data Problem { message: Text }

// The texts that an author writes, with the most characters that each can have. The limits aren't
// on the entries' types, since a guide from a file can have longer texts.
pub table Field  | title: Str                | limit: Size {
  character_name | "“Name”"                  | 60
  emblem         | "“Emoji, if you like”"    | 16
  about          | "“As we first know them”" | 300
  phrase         | "“How they’re related”"   | 60
  note           | "“What we learn”"         | 300
  how            | "“How, if you like”"      | 300
  outcome        | "“What happens”"          | 300
  truth          | "“What we learn instead”" | 300
  serial_title   | "“Title”"                 | 80
  episode_title  | "an episode’s title"      | 80
}

// `original` is what the field began with, which can stay however long it is.
pub fn Field.problem_with(self, typed: Str, original: Str) -> Problem? {
  if typed == original or tidy(typed).char_count() <= @limit { return none }
  Problem {
    message: "The limit for {@title} is {@limit} characters, and yours has {typed.char_count()}.",
  }
}

pub fn Field.read(self, typed: Str, original: Str) -> Text fails Problem {
  claim fails == (typed != original and tidy(typed).char_count() > @limit)
  claim if succeeds { result == tidy(typed) }

  if @problem_with(typed, original) is some(problem) { fail problem }
  tidy(typed)
}

pub data CharacterDraft { name: Text = "", debut: Int? = 1, about: Text = "", emblem: Text = "" }

pub fn CharacterDraft.of(character: Character) -> CharacterDraft {
  Character { name, debut, about, emblem } = character
  CharacterDraft { name, debut, about, emblem }
}

// `before` is the character that's being edited, whose own name is still free to use.
pub fn CharacterDraft.read(self, guide: Guide, before: Character?) -> Character fails Problem {
  claim if succeeds { @debut == result.debut }

  // The harm that mustn't happen: only some of what was typed is saved.
  claim if succeeds {
    result.name == tidy(@name) and result.about == tidy(@about) and result.emblem == tidy(@emblem)
  }

  require_text(@name, "Give the character a name.")
  name = Field.character_name.read(@name, before?.name else "")
  if name != before?.name and spelling_of(name, guide) is some(taken) and taken != before?.name {
    fail explain(:name_taken(taken))
  }

  Character {
    name,
    debut: read_episode(@debut, guide),
    emblem: Field.emblem.read(@emblem, before?.emblem else ""),
    about: Field.about.read(@about, before?.about else ""),
  }
}

pub data SerialDraft { title: Text = "", episode_count: Int? = none }

pub fn SerialDraft.of(serial: Serial) -> SerialDraft {
  SerialDraft { title: serial.title, episode_count: serial.episode_count }
}

pub fn SerialDraft.read(self, before: Serial?) -> Serial fails Problem {
  claim if succeeds { result.title == tidy(@title) }

  require_text(@title, "Give the serial a title.")
  title = Field.serial_title.read(@title, before?.title else "")
  episode_count = Episode.of(@episode_count else 0)
    else fail Problem { message: "Enter a number of episodes from 1 to {max_episodes}." }
  Serial { title, episode_count }
}

pub fn tidy(text: Str) -> Text { unicode.trim(text).words().list().join(" ") }

test "tidy drops nothing but spaces" (text: Text) {
  expect unicode.words(tidy(text)) == unicode.words(text)
}

pub fn require_text(text: Str, message: Str) fails Problem {
  if tidy(text).is_empty() { fail Problem { message } }
}

// The name as the guide has it, whatever capitals were typed.
pub fn spelling_of(name: Str, guide: Guide) -> Text? {
  names = guide.characters.map(it => it.name)
  if names.has(name) {
    name
  } else {
    names.first_where(it => text_search.equals_no_case(it, name))
  }
}

pub fn read_episode(typed: Int?, guide: Guide) -> Episode fails Problem {
  count = guide.episodes.size
  episode = Episode.of(typed else 0)
    else fail Problem { message: "Enter an episode from 1 to {count}." }
  if episode > count {
    fail Problem { message: "The guide ends at episode {count}. You can add more under Episodes." }
  }

  episode
}

pub fn explain(refusal: Refusal) -> Problem {
  message = match refusal {
    :name_taken(name) => "There’s already a character called {name}."
    :not_met_yet(name, fact) => "“{fact.statement.sentence()}” is revealed in episode {fact.revealed}, which would give away {name} before they’ve appeared."
    :past_the_end(episode) =>
      "The guide has an entry for episode {episode}, so it can’t end before that."
    :already_there => "That’s already in the guide. To change how it turns out, edit that entry."
    :gone => "This was changed in another tab. Close the form, and open it again."
    :miscounted => "Their entries were changed in another tab, so nothing has been removed."
  }

  Problem { message }
}
