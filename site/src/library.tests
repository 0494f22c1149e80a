import json
import test_tabs { BrowserTab, css, open_tab, role, wait }
import ./helpers {
  open_editor, pick, remove_character, sample_at, saved_guide, start_guide, store_guide, watch,
}

with test_tabs

fn is_told(tab: BrowserTab) -> Bool {
  tab.count(role(:alert), showing: "couldn’t save your latest changes") == 1
}

fn editor_with_a_full_store() -> BrowserTab {
  tab = sample_at(10)
  open_editor(tab)
  remove_character(tab, "Lord Vane")
  expect not is_told(tab)
  tab.set_storage_full(true)
  remove_character(tab, "Pip Marlow")
  tab
}

test "an author is told for as long as the store is full, and what was saved before is kept" {
  tab = editor_with_a_full_store()
  expect is_told(tab)
  wait(10m)
  remove_character(tab, "Felix Dray")
  expect is_told(tab)
  tab.reload()
  open_editor(tab)
  expect tab.is_visible("Edit Pip Marlow") and not tab.is_visible("Edit Lord Vane")
}

test "work that couldn't be saved can be rescued as a file" {
  tab = editor_with_a_full_store()
  tab.click("Share")
  tab.click("Save as a file")
  rescued = json.decode<Guide>(tab.downloads()[0].body.utf8_lossy())
  expect rescued.characters.size == 15 and rescued.characters.all(it => it.name != "Pip Marlow")
}

test "work that couldn't be saved goes in with the next change, once there's room" {
  tab = editor_with_a_full_store()
  tab.set_storage_full(false)
  remove_character(tab, "Felix Dray")
  expect not is_told(tab)
  tab.reload()
  open_editor(tab)
  expect tab.is_visible("Edit Wren Ashby")
  expect not tab.is_visible("Edit Pip Marlow") and not tab.is_visible("Edit Felix Dray")
}

test "a bookmark that's moved back hides things even if it can't be saved" {
  tab = sample_at(8)
  tab.set_storage_full(true)
  watch(tab, 3)
  expect is_told(tab) and tab.texts(css(".now small")) == ["Episode 3 of 10"]
  expect not tab.has_text(css("body"), "Marina Vale")
}

test "a new guide that can't be saved doesn't open the editor on another" {
  tab = open_tab("/")
  tab.set_storage_full(true)
  start_guide(tab, "Moon Court", 3)
  expect is_told(tab) and tab.is_visible("No characters yet. Who do we meet first?")
}

test "a tab that has the only copy of some work asks before it's reloaded" {
  tab = editor_with_a_full_store()
  tab.reload()
  expect tab.browser_messages() == ["Leave site?"]
}

test "Back still retraces a visitor's steps while the store is full, and asks nothing" {
  tab = sample_at(3)
  tab.set_storage_full(true)
  watch(tab, 4)
  for name in ["Wren Ashby", "Pip Marlow"] { pick(tab, name) }
  profiles: List<List<Text>> = [["Wren Ashby"], []]
  for left in profiles {
    tab.back()
    wait(1s)
    expect tab.texts(css(".profile h2")) == left and tab.browser_messages() == []
  }

  tab.forward()
  wait(1s)
  expect tab.texts(css(".profile h2")) == ["Wren Ashby"]
}

test "work that couldn't be saved and another tab's later save don't erase each other" {
  tab = editor_with_a_full_store()
  tab.set_storage_full(false)
  theirs = Guide.blank("Moon Court", 3)
  store_guide(tab, theirs, 0)
  remove_character(tab, "Felix Dray")
  expect is_told(tab)
    and tab.is_visible("Edit Wren Ashby")
    and not tab.is_visible("Edit Pip Marlow")
  expect saved_guide(tab) == theirs
}
