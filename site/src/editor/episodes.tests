import test_tabs { css, open_tab }
import ../helpers {
  fill, open_editor, open_guide, owl_guide, problem, sample_at, start_guide, watch,
}
import ../rules/entries { note }

with test_tabs

test "a new episode stays hidden, title and all, from someone who had seen the rest" {
  tab = sample_at(10)
  open_editor(tab)
  tab.click("Episodes")
  tab.click("Change title or length")
  fill(tab, [("Title", "Saltlight II"), ("Number of episodes", "11")])
  tab.click("Save")
  tab.type("Episode 11", "Wren Sails")
  tab.click("Done")
  expect tab.texts(css("h1, .now > *, .locked"))
    == ["Saltlight II", "Episode 10 of 11", "First Light", "1 episode hidden"]
  watch(tab, 11)
  expect tab.is_visible("Wren Sails")
    and tab.is_visible("The guide has nothing new for this episode.")
}

test "the serial can't be cut short of its entries" {
  tab = sample_at(10)
  open_editor(tab)
  tab.click("Episodes")
  tab.click("Change title or length")
  for (count, expected) in [
    ("0", "Enter a number of episodes from 1 to 2000."),
    ("2001", "Enter a number of episodes from 1 to 2000."),
    ("9", "The guide has an entry for episode 10, so it can’t end before that."),
  ] {
    tab.type("Number of episodes", count)
    tab.click("Save")
    expect problem(tab) == expected
  }
}

test "nor of an ending" {
  tab = open_guide(owl_guide([note(1, "Ann", "Hums.").ended(6, "")]), 6, "author")
  open_editor(tab)
  tab.click("Episodes")
  tab.click("Change title or length")
  tab.type("Number of episodes", "5")
  tab.click("Save")
  expect problem(tab) == "The guide has an entry for episode 6, so it can’t end before that."
}

test "a bookmark doesn't run ahead when a serial is cut short and then grows" {
  tab = open_tab("/")
  start_guide(tab, "Moon Court", 100)
  tab.click("Done")
  watch(tab, 100)
  open_editor(tab)
  tab.click("Episodes")
  for count in ["10", "12"] {
    tab.click("Change title or length")
    tab.type("Number of episodes", count)
    tab.click("Save")
  }

  tab.click("Done")
  expect tab.texts(css(".now small, .locked")) == ["Episode 10 of 12", "2 episodes hidden"]
}

test "a slip in the serial's length doesn't erase the titles past it" {
  tab = open_tab("/")
  start_guide(tab, "Moon Court", 30)
  tab.click("Episodes")
  tab.type("Episode 30", "The Eclipse")
  tab.click("Change title or length")
  tab.type("Number of episodes", "3")
  tab.click("Save")
  expect problem(tab) == "The guide has an entry for episode 30, so it can’t end before that."
}

test "a form that was opened earlier doesn't take back another tab's title or length" {
  (one, other) = (open_tab("/"), open_tab("/"))
  for tab in [one, other] {
    open_editor(tab)
    tab.click("Episodes")
    tab.click("Change title or length")
  }

  other.type("Title", "Saltlight II")
  other.click("Save")
  one.type("Number of episodes", "12")
  one.click("Save")
  expect other.texts(css("h1")) == ["Saltlight II"]
  expect problem(one) == "This was changed in another tab. Close the form, and open it again."
}

test "a title that's still being typed isn't lost to a reload without a word" {
  tab = sample_at(10)
  open_editor(tab)
  tab.click("Episodes")
  tab.type("Episode 10", "Dawn")
  tab.reload()
  expect tab.browser_messages() == ["Leave site?"]
}

test "Enter saves a title, tidied, as one step to undo" {
  tab = open_tab("/")
  open_editor(tab)
  tab.click("Episodes")
  tab.type("Episode 10", " New  Dawn ")
  tab.press("enter")
  expect tab.value("Episode 10") == "New Dawn"
  tab.click("Undo")
  expect tab.value("Episode 10") == "First Light" and tab.is_disabled("Undo")
}
