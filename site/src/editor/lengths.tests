// What the editor does with a text that's too long.
import test_tabs { BrowserTab, css }
import ../helpers { fill, open_editor, open_guide, owl_guide, problem, saved_guide }
import ../rules/entries { Character, note }

with test_tabs

fn editor_after(clicks: [Text]) -> BrowserTab {
  tab = open_guide(owl_guide([]), 6, "author")
  open_editor(tab)
  for target in clicks { tab.click(target) }
  tab
}

test "a long note stays in its field, and is saved whole once it's been cut to the limit" {
  tab = editor_after(["Notes", "Add a note"])
  fill(tab, [("About", "Ann"), ("Revealed in episode", "2")])
  text = "a".repeat(281) + " She is the killer, or so everyone wrongly thinks"
  tab.paste("What we learn", text)
  expect text.size == 330 and tab.value("What we learn") == text
  tab.click("Save")
  expect problem(tab) == "The limit for “What we learn” is 300 characters, and yours has 330."
  expect tab.value("What we learn") == text and saved_guide(tab) == owl_guide([])

  tab.type("What we learn", text[30..])
  tab.click("Save")
  expect saved_guide(tab) == owl_guide([note(2, "Ann", text[30..])])
}

test "a name of 61 characters is refused, and one of 60 is saved" {
  tab = editor_after(["Add a character"])
  tab.type("Name", "n".repeat(61))
  tab.click("Save")
  expect problem(tab) == "The limit for “Name” is 60 characters, and yours has 61."
  expect tab.value("Name").size == 61 and saved_guide(tab) == owl_guide([])

  tab.type("Name", "n".repeat(60))
  tab.click("Save")
  expect saved_guide(tab).characters.last() == Character { name: "n".repeat(60), debut: 1 }
}

const title_reason = "The limit for an episode’s title is 80 characters, and yours has 81."

test "a long title stays in its field with the reason, and the saved one is as it was" {
  tab = editor_after(["Episodes"])
  tab.type("Episode 2", "Dawn")
  tab.press("enter")
  tab.type("Episode 2", "t".repeat(81))
  if each(true, false) { tab.press("enter") } else { tab.focus("Episode 3") }
  expect tab.value("Episode 2") == "t".repeat(81) and saved_guide(tab).episodes[1] == "Dawn"
  expect tab.texts(css(".titles small")) == [title_reason]

  tab.type("Episode 2", "t".repeat(80))
  tab.press("enter")
  expect saved_guide(tab).episodes[1] == "t".repeat(80) and tab.count(css(".titles small")) == 0
}
