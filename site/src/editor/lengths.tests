// What the editor does with a text that's too long.
import json
import test_tabs { BrowserTab, css }
import ../helpers {
  fill, open_editor, open_guide, owl_guide, problem, saved_guide, saved_text, start_guide,
}
import ../rules/entries { Character, death, note, relationship }
import ../rules/guide { Guide }
import ./steps { Place, editor_after, text_fields }

with test_tabs

test "a long note stays in its field, and is saved whole once it's been cut to the limit" {
  tab = editor_after(["Notes", "Add a note"], guide: owl_guide([]))
  fill(tab, [("About", "Ann"), ("Revealed in episode", "2")])
  text = "a".repeat(281) + " She is the killer, or so everyone wrongly thinks"
  tab.paste("What we learn", text)
  expect text.size == 330 and tab.value("What we learn") == text
  tab.click("Save")
  expect problem(tab) == "The limit for “What we learn” is 300 characters, and yours has 330."
  expect tab.value("What we learn") == text and saved_guide(tab) == owl_guide([])

  tab.type("What we learn", text[30..])
  tab.click("Save")
  expect saved_guide(tab) == owl_guide([note(2, "Ann", text[30..])])
}

test "a name of 61 characters is refused, and one of 60 is saved" {
  tab = editor_after(["Add a character"], guide: owl_guide([]))
  tab.type("Name", "n".repeat(61))
  tab.click("Save")
  expect problem(tab) == "The limit for “Name” is 60 characters, and yours has 61."
  expect tab.value("Name").size == 61 and saved_guide(tab) == owl_guide([])

  tab.type("Name", "n".repeat(60))
  tab.click("Save")
  expect saved_guide(tab).characters.last() == Character { name: "n".repeat(60), debut: 1 }
}

const title_reason = "The limit for an episode’s title is 80 characters, and yours has 81."

test "a long title stays in its field with the reason, and the saved one is as it was" {
  tab = editor_after(["Episodes"], guide: owl_guide([]))
  tab.type("Episode 2", "Dawn")
  tab.press("enter")
  tab.type("Episode 2", "t".repeat(81))
  if each(true, false) { tab.press("enter") } else { tab.focus("Episode 3") }
  expect tab.value("Episode 2") == "t".repeat(81) and saved_guide(tab).episodes[1] == "Dawn"
  expect tab.texts(css(".titles small")) == [title_reason]

  tab.type("Episode 2", "t".repeat(80))
  tab.press("enter")
  expect saved_guide(tab).episodes[1] == "t".repeat(80) and tab.count(css(".titles small")) == 0
}

// The limits that README.md gives. Any other field takes a number or a character's name.
table limit_of(label: Str) -> Size? {
  "Emoji, if you like"                       => 16
  "Name" or "How they’re related"            => 60
  "Title"                                    => 80
  "As we first know them" or "What we learn" => 300
  "How, if you like"                         => 300
  "What happens" or "What we learn instead"  => 300
  else                                       => none
}

table good_answer(label: Str) -> Str {
  "Who" or "About" or "The secret identity" => "The Heron"
  "To whom" or "Is really"                  => "Pip Marlow"
  "Ends in episode"                         => "3"
  "Proved false in episode"                 => "4"
  "Number of episodes"                      => "11"
  "First seen in episode"                   => "1"
  else                                      => "2"
}

test "every field of every form holds all that's pasted, and Save keeps it all or says why not" {
  set_time_limit(4m)
  tab = editor_after(each(Place.all.filter(it => it != :episode_titles)).clicks)
  for box in tab.texts(css("dialog[open] label:has([type=checkbox])")) {
    if not tab.is_checked(box) { tab.click(box) }
  }

  labels = text_fields(tab)
  expect labels.size > 1
  for label in labels { tab.type(label, good_answer(label)) }

  before = saved_text(tab)
  var kept = List<Text>()
  for i, label in labels {
    limit = limit_of(label)
    for size in [5000, (limit else 300) + 1] {
      text = "é".repeat(size - 2) + "🦉!"
      replace_text(tab, label, text)
      tab.click("Save")
      expect tab.value(label) == text and saved_text(tab) == before and problem(tab) != ""
      if limit is some(most) {
        expect problem(tab) == "The limit for “{label}” is {most} characters, and yours has {size}."
      }
    }

    answer: Text = if limit is some(most) {
      "é".repeat(most - 2) + "🦉{i}"
    } else {
      good_answer(label)
    }

    if limit is not none { kept.push(answer) }
    replace_text(tab, label, answer)
  }

  tab.click("Save")
  expect problem(tab) == "" and kept.all(text => saved_text(tab).contains(json.encode(text)))
}

fn replace_text(tab: BrowserTab, label: Str, text: Str) {
  tab.type(label, "")
  tab.paste(label, text)
  expect tab.value(label) == text
}

test "however the author leaves a long title, she's told, and it's there when she comes back" {
  way = each("Done", "Notes", "Change title or length")
  tab = editor_after(["Episodes"], guide: owl_guide([]))
  tab.paste("Episode 2", "t".repeat(81))
  tab.click(way)
  expect tab.is_visible("The title of episode 2 wasn’t saved. {title_reason}")
  expect saved_guide(tab) == owl_guide([])

  if way == "Done" { open_editor(tab) }
  tab.click(if way == "Change title or length" { "Cancel" } else { "Episodes" })
  expect tab.value("Episode 2") == "t".repeat(81) and tab.is_visible(title_reason)
  tab.click("Notes")
  tab.reload()
  expect tab.browser_messages() == ["Leave site?"]
}

test "a long title doesn't follow the author into another guide" {
  tab = editor_after(["Episodes"], guide: owl_guide([]))
  tab.paste("Episode 2", "t".repeat(81))
  start_guide(tab, "Moon Court", 3)
  tab.click("Episodes")
  expect tab.value("Episode 2") == "" and tab.count(css(".titles small")) == 0
}

test "extra spaces never put a text over its limit" {
  tab = editor_after(["Add a character"], guide: owl_guide([]))
  tab.paste("Name", " {"n".repeat(30)}  {"n".repeat(29)} ")
  tab.click("Save")
  expect saved_guide(tab).characters.last()?.name == "{"n".repeat(30)} {"n".repeat(29)}"
}

test "a guide that has longer texts still opens, and its entries can be saved with them" {
  long = "x".repeat(400)
  guide = Guide(
    long,
    [long, "", ""],
    [
      Character { name: long, debut: 1, about: long, emblem: long },
      Character { name: "Bo", debut: 1 },
    ],
    [
      relationship(1, :other, "Bo", long, long).ended(2, long).proved_false(3, long),
      note(1, "Bo", long),
      death(1, "Bo", long),
    ],
  )

  tab = open_guide(guide, 3, "author")
  open_editor(tab)
  for section in ["Characters", "Relationships", "Notes", "Deaths", "Episodes"] {
    tab.click(section)
    tab.click(
      if section == "Episodes" {
        "Change title or length"
      } else {
        css("tbody tr:first-child [aria-label^=Edit]")
      }
    )
    tab.click("Save")
    expect tab.count(css("dialog[open]")) == 0 and saved_guide(tab) == guide
  }

  expect tab.value("Episode 1") == long and tab.count(css(".titles small")) == 0
}

test "each long title is kept apart from the others, and from Undo" {
  tab = editor_after(["Episodes"], guide: owl_guide([]))
  long = "t".repeat(81)
  for label in ["Episode 2", "Episode 3"] {
    tab.paste(label, long)
    tab.press("enter")
  }

  tab.type("Episode 2", "Dawn")
  tab.press("enter")
  for (title, can_undo) in [("Dawn", true), ("", false)] {
    expect tab.value("Episode 2") == title and saved_guide(tab).episodes[1..3] == [title, ""]
    expect tab.value("Episode 3") == long and tab.count(css(".titles small")) == 1
    expect tab.texts(css(".titles > :nth-child(3) small")) == [title_reason]
    expect tab.is_enabled("Undo") == can_undo
    if can_undo { tab.click("Undo") }
  }
}
