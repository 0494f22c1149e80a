import test_tabs { css }
import ../helpers {
  choose, fill, open_editor, open_guide, owl_guide, pick, problem, saved_guide, sentences, status,
  watch,
}
import ../rules/entries { Character, note, relationship }
import ../rules/guide { Guide }
import ./steps { editor_after }

with test_tabs

test "a false relationship is drawn from its reveal until its correction" {
  tab = editor_after(["Relationships"])
  tab.click("Add a relationship")
  choose(tab, "Who", "pip")
  choose(tab, "To whom", "isolde")
  fill(tab, [("How they’re related", "adores"), ("Kind", "Love"), ("Revealed in episode", "2")])
  tab.click("It turns out to be false")
  fill(tab, [("Proved false in episode", "3"), ("What we learn instead", "It was a dare.")])
  tab.click("Save")
  tab.click("Done")
  pick(tab, "Pip Marlow")
  for (episode, lines) in [(1, 0), (2, 1), (3, 0)] {
    watch(tab, episode)
    expect tab.count(css(".thread.lit[data-bond=love]")) == lines
  }

  expect sentences(tab, "Turned out false") == ["Pip Marlow adores Isolde Thorne"]
  expect tab.is_visible("It was a dare.")
}

test "the table of disguises has their episodes, and one can be moved" {
  tab = editor_after(["Disguises"])
  expect tab.texts(css("tbody td:not(:last-child)"))[..8] == [
    "The Heron is really Felix Dray", "Episode 4", "", "Episode 6",
    "The Heron is really Isolde Thorne", "Episode 7", "", "",
  ]
  tab.click("Edit The Tidemaster is really Granny Moss")
  tab.type("Revealed in episode", "3")
  tab.click("Save")
  expect problem(tab).contains("would give away The Tidemaster before they’ve appeared")
  tab.type("Revealed in episode", "6")
  tab.click("Save")
  tab.click("Done")
  watch(tab, 6)
  expect sentences(tab, "Unmasked") == ["The Tidemaster is really Granny Moss"]
}

test "the same note isn't added twice, and can be removed" {
  tab = editor_after(["Notes"])
  tab.click("Add a note")
  for _ in 0..2 {
    choose(tab, "About", "rook")
    fill(tab, [("What we learn", "Hums."), ("Revealed in episode", "1")])
    tab.click("Save and add another")
  }

  expect problem(tab) == "That’s already in the guide. To change how it turns out, edit that entry."
  tab.click("Cancel")
  tab.click("Remove Captain Rook: Hums.")
  expect status(tab) == "Removed “Captain Rook: Hums.”" and tab.count(css("tbody tr")) == 9
}

test "a double click on Remove doesn't take the next note too" {
  tab = editor_after(["Notes"])
  tab.double_click("Remove Wren Ashby: Wears half of a brass compass on a string.")
  expect tab.is_visible("Edit Tobias Ashby: Drowned on the night the lamp went out.")
}

test "a note that a file has twice can be removed" {
  hums = note(1, "Ann", "Hums.")
  tab = open_guide(Guide("Owls", [""], [Character { name: "Ann", debut: 1 }], [hums, hums]), 1, "a")
  open_editor(tab)
  tab.click("Notes")
  tab.click(css("tbody tr:first-child [aria-label='Remove Ann: Hums.']"))
  expect tab.has_text(css(".editor"), "No notes yet.")
}

test "a fact that's entered again as false doesn't stand out before its correction" {
  tab = editor_after(["Notes"])
  tab.click("Add a note")
  choose(tab, "About", "wren")
  tab.click("It turns out to be false")
  fill(tab, [
    ("What we learn", "Wears half of a brass compass on a string."),
    ("Revealed in episode", "1"),
    ("Proved false in episode", "5"),
  ])
  tab.click("Save")
  tab.reload()
  expect sentences(tab, "Also learned")
    == ["Wren Ashby: Wears half of a brass compass on a string."]
}

test "Enter on a whole name doesn't pick one that only differs in its accents" {
  cast = ["Rene", "René"].map(name => Character { name, debut: 1 })
  tab = open_guide(Guide("Owls", [""], cast), 1, "author")
  open_editor(tab)
  tab.click("Notes")
  tab.click("Add a note")
  choose(tab, "About", "René")
  expect tab.value("About") == "René"
}

test "the keyboard goes back to a fact's row once it's been edited" {
  tab = editor_after(["Notes"])
  tab.press_in("Edit Wren Ashby: Lights the lamp.", "enter")
  tab.type("What we learn", "Lights the lamp again.")
  tab.press_in("Save", "enter")
  expect tab.is_focused("Edit Wren Ashby: Lights the lamp again.")
}

test "an ending is taken only between the reveal and the correction, and the table shows it" {
  hums = note(2, "Ann", "Hums.").proved_false(5, "")
  tab = open_guide(owl_guide([hums]), 6, "author")
  open_editor(tab)
  for target in ["Notes", "Edit Ann: Hums.", "It comes to an end"] { tab.click(target) }
  for (typed, expected) in [
    ("", "Say which episode it ends in."),
    ("2", "It can only end after episode 2."),
    ("5", "It can only end before episode 5, which proves it false."),
    ("6", "It can only end before episode 5, which proves it false."),
    ("7", "The guide ends at episode 6. You can add more under Episodes."),
  ] {
    tab.type("Ends in episode", typed)
    tab.click("Save")
    expect problem(tab) == expected and saved_guide(tab) == owl_guide([hums])
  }

  ends = each(3, 4)
  fill(tab, [("Ends in episode", "{ends}"), ("What happens", " She  stops. ")])
  tab.click("Save")
  expect saved_guide(tab) == owl_guide([hums.ended(ends, "She stops.")])
  expect tab.texts(css("tbody td:not(:last-child)"))
    == ["Ann: Hums.", "Episode 2", "Episode {ends}", "Episode 5"]

  tab.click("Edit Ann: Hums.")
  expect tab.value("Ends in episode") == "{ends}"
  expect tab.value("What happens") == "She stops."
  for target in ["It comes to an end", "Save"] { tab.click(target) }
  expect saved_guide(tab) == owl_guide([hums])
}

test "Save and add another keeps only the episode, and leaves nothing to lose" {
  tab = editor_after(["Relationships", "Add a relationship"], guide: owl_guide([]))
  choose(tab, "Who", "Ann")
  choose(tab, "To whom", "Bo")
  fill(tab, [("How they’re related", "loves"), ("Kind", "Love"), ("Revealed in episode", "2")])
  tab.click("It comes to an end")
  tab.type("Ends in episode", "4")
  tab.click("Save and add another")
  expect saved_guide(tab) == owl_guide([relationship(2, :love, "Ann", "loves", "Bo").ended(4, "")])
  expect tab.texts(css("dialog .alert")) == ["Added “Ann loves Bo”"]
  labels = ["Who", "How they’re related", "To whom", "Kind", "Revealed in episode"]
  expect labels.map(label => tab.value(label)) == ["", "", "", "friendship", "2"]
  expect not tab.is_checked("It comes to an end") and tab.is_focused("Who")

  tab.click("Save")
  expect tab.texts(css("dialog .alert")) == ["Choose a character for each name."]
  tab.reload()
  expect tab.browser_messages() == []
}
