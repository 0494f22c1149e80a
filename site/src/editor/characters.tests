import test_tabs { BrowserTab, css, open_tab }
import ../helpers {
  fill, open_editor, open_guide, owl_guide, problem, remove_character, sample_at, saved_guide,
  saved_shelf, saved_text, status, store_guide, store_shelf, watch,
}
import ../rules/entries { disguise, note }
import ./steps { editor_after }

with test_tabs

fn has_token(tab: BrowserTab, name: Str) -> Bool {
  tab.count(css(".token[aria-label='{name}']")) == 1
}

test "the editor warns before it shows later episodes, and a reload closes it" {
  tab = open_tab("/")
  tab.click("Edit")
  tab.click("Keep them hidden")
  expect not tab.has_text(css("body"), "Marina Vale")
  open_editor(tab)
  expect tab.has_text(css("body"), "Marina Vale")
  tab.reload()
  expect not tab.has_text(css("body"), "Marina Vale")
}

test "new characters appear in their episode" {
  tab = editor_after([])
  tab.click("Add a character")
  fill(tab, [("Name", "  Old   Salt "), ("First seen in episode", "2")])
  tab.click("Save and add another")
  expect tab.value("Name") == "" and tab.is_focused("Name")
  tab.type("Name", "Young Salt")
  tab.press("enter")
  tab.reload()
  expect not has_token(tab, "Old Salt") and not has_token(tab, "Young Salt")
  watch(tab, 2)
  expect has_token(tab, "Old Salt") and has_token(tab, "Young Salt")
}

test "a mistake is explained, and what was typed stays" {
  tab = editor_after([])
  tab.click("Edit Felix Dray")
  for (name, debut, expected) in [
    (" ", "2", "Give the character a name."),
    ("pip marlow", "2", "There’s already a character called Pip Marlow."),
    ("Felix", "soon", "Enter an episode from 1 to 10."),
    ("Felix", "11", "The guide ends at episode 10. You can add more under Episodes."),
    (
      "Felix",
      "3",
      "“Felix lodges with Granny Moss” is revealed in episode 2, which would give away Felix before they’ve appeared.",
    ),
  ] {
    fill(tab, [("Name", name), ("First seen in episode", debut)])
    tab.click("Save")
    expect problem(tab) == expected and tab.value("Name") == name
  }

  fill(tab, [("Name", "FELIX DRAY"), ("First seen in episode", "1")])
  tab.click("Save")
  expect status(tab) == "Saved FELIX DRAY."
}

test "a removal takes the character's facts along, and Undo brings them all back" {
  tab = sample_at(10)
  before = tab.texts(css(".counts dd"))
  open_editor(tab)
  tab.double_click("Remove Felix Dray")
  tab.double_click("Remove")
  expect status(tab) == "Removed Felix Dray and 5 entries about them."
  tab.click("Undo")
  tab.click("Redo")
  expect not tab.is_visible("Edit Felix Dray")
  tab.click("Undo")
  expect tab.is_visible("Edit Felix Dray") and tab.is_disabled("Undo")
  tab.click("Done")
  expect tab.texts(css(".counts dd")) == before
}

test "removing a character who has entries asks first, and No changes nothing" {
  tab = open_guide(owl_guide([disguise(4, "Owl", "Ann"), disguise(4, "Owl", "Bo")]), 6, "author")
  open_editor(tab)
  saved = saved_text(tab)
  tab.click("Remove Ann")
  expect tab.is_visible("Remove Ann?") and tab.is_visible("2 entries about them will go too.")
  if each(true, false) { tab.click("Cancel") } else { tab.press("escape") }
  expect saved_text(tab) == saved and tab.is_disabled("Undo")
}

test "a removal doesn't take an entry that another tab has added unseen" {
  guide = owl_guide([], others: ["Di"])
  tab = open_guide(guide, 6, "author")
  open_editor(tab)
  name = each("Ann", "Di")
  var shelf = saved_shelf(tab)
  _ = shelf.change(1, :add_fact(note(1, name, "Hums.")))
  store_shelf(tab, shelf, is_heard: false)
  tab.click("Remove {name}")
  if name == "Ann" { tab.click("Remove") }
  expect status(tab) == "Their entries were changed in another tab, so nothing has been removed."
  expect saved_guide(tab) == shelf.books[0].guide
}

test "the question goes if the editor has to close" {
  tab = open_guide(owl_guide([]), 6, "author")
  open_editor(tab)
  tab.click("Remove Ann")
  expect tab.is_visible("Remove Ann?")
  store_guide(tab, owl_guide([]), 2)
  expect not tab.is_visible("Remove Ann?") and saved_guide(tab) == owl_guide([])
}

test "two tabs don't erase each other's work" {
  (one, other) = (editor_after([]), editor_after([]))
  remove_character(one, "Lord Vane")
  one.click("Edit Pip Marlow")
  other.click("Edit Pip Marlow")
  other.type("Name", "Pippa")
  other.click("Save")
  one.type("Name", "Philip")
  one.click("Save")
  expect problem(one) == "This was changed in another tab. Close the form, and open it again."
  one.click("Cancel")
  expect one.is_visible("Edit Pippa") and one.is_disabled("Undo")
  expect not other.is_visible("Edit Lord Vane")
}
