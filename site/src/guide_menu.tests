import test_tabs { BrowserTab, css, open_tab }
import ./helpers { fill, heading, open_editor, problem, sample_at, start_guide, store_text, watch }

with test_tabs

fn remove_guide(tab: BrowserTab, answer: Str) {
  tab.click("Guides")
  tab.click("Remove this guide")
  tab.click(answer)
}

test "an author starts a guide, and sees her first character in it" {
  tab = open_tab("/")
  start_guide(tab, " ", 3)
  expect problem(tab) == "Give the serial a title."
  tab.type("Title", "Moon Court")
  tab.click("Save")
  expect tab.is_visible("No characters yet. Who do we meet first?")
  tab.click("Done")
  expect tab.is_visible("No spoilers here")
  watch(tab, 3)
  expect tab.is_visible("Nobody has appeared by episode 3.")
  tab.click("Edit")
  tab.click("Add a character")
  fill(tab, [("Name", "Queen Io")])
  tab.click("Save")
  tab.reload()
  expect heading(tab) == ["Moon Court", "Episode 3 of 3"]
  expect tab.texts(css(".token text")) == ["QI", "Queen Io"]
}

test "each guide has its own bookmark, and switching never lands in the editor" {
  tab = sample_at(4)
  open_editor(tab)
  start_guide(tab, "Moon Court", 30)
  tab.click("Guides")
  expect tab.texts(css(".spine small")) == ["4 of 10 watched", "0 of 30 watched"]
  tab.click(css(".spine small", text: "4 of 10 watched"))
  expect heading(tab) == ["Saltlight", "Episode 4 of 10"]
}

test "a guide that's removed in one tab doesn't leave another tab editing a different one" {
  one = open_tab("/")
  start_guide(one, "Moon Court", 3)
  other = open_tab("/")
  remove_guide(other, "Cancel")
  expect one.is_visible("Behind the scenes")
  remove_guide(other, "Remove")
  expect heading(one) == ["Saltlight", "Episode 1 of 10"]
}

test "removing the last guide brings back the sample" {
  tab = sample_at(9)
  remove_guide(tab, "Remove")
  expect heading(tab) == ["Saltlight", "Episode 1 of 10"]
}

test "saved guides that can't be read are reported" {
  tab = open_tab("/")
  expect tab.count(css(".unreadable")) == 0
  store_text(tab, "\{broken")
  tab.reload()
  expect tab.count(css(".unreadable")) == 1 and heading(tab)[0] == "Saltlight"
}
