// What an author has typed into a form, and how it becomes an entry.
import text_search
import unicode
import ./entries { Character, Episode, max_episodes }
import ./guide { Guide, Refusal, Serial }

// Why a form can't be saved, as a sentence for its author.
pub data Problem { message: Text }

pub data CharacterDraft { name: Text = "", debut: Int? = 1, about: Text = "", emblem: Text = "" }

pub fn CharacterDraft.of(character: Character) -> CharacterDraft {
  Character { name, debut, about, emblem } = character
  CharacterDraft { name, debut, about, emblem }
}

// `before` is the character that's being edited, whose own name is still free to use.
pub fn CharacterDraft.read(self, guide: Guide, before: Character?) -> Character fails Problem {
  claim if succeeds { @debut == result.debut }

  name = required(@name, "Give the character a name.")
  if name != before?.name and spelling_of(name, guide) is some(taken) and taken != before?.name {
    fail explain(:name_taken(taken))
  }

  Character { name, debut: read_episode(@debut, guide), about: tidy(@about), emblem: tidy(@emblem) }
}

pub data SerialDraft { title: Text = "", episode_count: Int? = none }

pub fn SerialDraft.of(serial: Serial) -> SerialDraft {
  SerialDraft { title: serial.title, episode_count: serial.episode_count }
}

pub fn SerialDraft.read(self) -> Serial fails Problem {
  title = required(@title, "Give the serial a title.")
  episode_count = Episode.of(@episode_count else 0)
    else fail Problem { message: "Enter a number of episodes from 1 to {max_episodes}." }
  Serial { title, episode_count }
}

pub fn tidy(text: Str) -> Text { unicode.trim(text).words().list().join(" ") }

pub fn required(text: Str, message: Str) -> Text fails Problem {
  if tidy(text).is_empty() { fail Problem { message } }
  tidy(text)
}

// The name as the guide has it, whatever capitals were typed.
pub fn spelling_of(name: Str, guide: Guide) -> Text? {
  names = guide.characters.map(it => it.name)
  if names.has(name) {
    name
  } else {
    names.first_where(it => text_search.equals_no_case(it, name))
  }
}

pub fn read_episode(typed: Int?, guide: Guide) -> Episode fails Problem {
  count = guide.episodes.size
  episode = Episode.of(typed else 0)
    else fail Problem { message: "Enter an episode from 1 to {count}." }
  if episode > count {
    fail Problem { message: "The guide ends at episode {count}. You can add more under Episodes." }
  }

  episode
}

pub fn explain(refusal: Refusal) -> Problem {
  message = match refusal {
    :name_taken(name) => "There’s already a character called {name}."
    :not_met_yet(name, fact) => "“{fact.statement.sentence()}” is revealed in episode {fact.revealed}, which would give away {name} before they’ve appeared."
    :past_the_end(episode) =>
      "The guide has an entry for episode {episode}, so it can’t end before that."
    :already_there => "That’s already in the guide. To change how it turns out, edit that entry."
    :gone => "This was changed in another tab. Close the form, and open it again."
    :miscounted => "Their entries were changed in another tab, so nothing has been removed."
  }

  Problem { message }
}
