import test_tabs { BrowserTab, open_tab }
import ../helpers { open_editor, open_guide, owl_guide, remove_character, saved_guide }
import ../rules/entries { disguise }

with test_tabs

fn reopen_editor(tab: BrowserTab) {
  tab.click("Done")
  expect not tab.is_visible("Undo") and not tab.is_visible("Redo")
  open_editor(tab)
}

test "Undo and Redo outlast Done, and the editor still warns" {
  guide = owl_guide([disguise(4, "Owl", "Ann"), disguise(4, "Owl", "Bo")])
  tab = open_guide(guide, 3, "tab")
  open_editor(tab)
  remove_character(tab, "Ann")
  without_ann = saved_guide(tab)
  tab.click("Done")
  tab.click("Edit")
  tab.click("Show me everything")
  expect tab.is_enabled("Undo")
  tab.click("Undo")
  expect saved_guide(tab) == guide
  reopen_editor(tab)
  tab.click("Redo")
  expect saved_guide(tab) == without_ann and without_ann != guide
}

test "they don't outlast another tab's change" {
  tab = open_guide(owl_guide([]), 6, "tab")
  open_editor(tab)
  remove_character(tab, "Ann")
  tab.click("Done")
  other = open_tab("/")
  open_editor(other)
  other.click("Add a character")
  other.type("Name", "Di")
  other.click("Save")
  open_editor(tab)
  expect tab.is_disabled("Undo") and tab.is_visible("Edit Di")
}
