// A character's picture is an emoji or their initials, on a color. The color comes from the name
// alone, so it says nothing about who else there is.
import ./rules/entries { Character }

pub fn hue_of(name: Str) -> Int {
  var hue = 0
  for byte in name.bytes { hue = (hue * 31 + Int(byte)) % 359 }
  hue
}

pub fn emblem_of(character: Character) -> Text {
  if not character.emblem.is_empty() { return character.emblem }

  var initials = ""
  for word in character.name.words() {
    if initials.char_count() < 2 and word.chars.next() is some(letter) {
      initials.push_char(letter)
    }
  }

  initials
}

pub view Portrait(character: Character, ...span) {
  <span class="portrait" style.--hue="{hue_of(character.name)}" aria-hidden="true" ...>
    {emblem_of(character)}
  </span>
}

expect emblem_of(Character { name: "Émile de la Tour", debut: 1 }) == "Éd"
