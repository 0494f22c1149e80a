import test_tabs { css, wait }
import ./helpers {
  attributes, choose, open_editor, open_guide, pick, picture, profile_names, sample_at, sentences,
  watch,
}
import ./rules/long_serial { long_serial }
import ./rules/sample { saltlight }

with test_tabs

test "the README's example works as shown" {
  tab = sample_at(6)
  choose(tab, "Search the cast", "heron")
  expect profile_names(tab) == ["The Heron"]
  expect sentences(tab, "Relationships").has("The Heron stole a necklace from Isolde Thorne")
  watch(tab, 7)
  expect profile_names(tab) == ["Isolde Thorne", "Also The Heron"]
  expect attributes(tab, ".token.mask", "aria-label") == ["The Heron"]
  tab.type("Look back at an episode", "4")
  expect profile_names(tab) == ["Felix Dray", "Also The Heron"]
}

test "looking back shows the picture that a newcomer to that episode gets" {
  tab = sample_at(10)
  tab.type("Look back at an episode", "5")
  wait(1s)
  expect picture(tab) == picture(open_guide(saltlight, 5, "newcomer"))
}

test "a newcomer to the sample soon sees an ending and a faked death" {
  tab = sample_at(2)
  expect sentences(tab, "Deaths") == ["Tobias Ashby is dead"]
  watch(tab, 3)
  expect sentences(tab, "No longer") == ["Felix Dray is courting Isolde Thorne"]
  expect attributes(tab, ".token.dead", "aria-label") == ["Tobias Ashby, dead"]
  watch(tab, 6)
  expect sentences(tab, "Turned out false").has("Tobias Ashby is dead")
  expect tab.count(css(".dead")) == 0
}

test "the reader and the editor fit a phone" {
  tab = sample_at(10)
  tab.resize(360, 740)
  wait(1s)
  pick(tab, "Wren Ashby")
  expect tab.is_visible("First seen in episode 1") and not tab.overflows_horizontally(css("html"))
  open_editor(tab)
  for section in ["Characters", "Relationships", "Disguises", "Notes", "Deaths", "Episodes"] {
    tab.click(section)
    expect not tab.overflows_horizontally(css("html"))
  }
}

test "no run of clicks and keys breaks the page" {
  set_time_limit(3m)
  tab = sample_at(7)
  if each(false, true) { open_editor(tab) }
  tab.run_random_steps(120)
}

test "a long serial opens, and can be looked back through" {
  set_time_limit(2m)
  tab = open_guide(long_serial(200), 200, "fan")
  expect tab.texts(css(".counts dd"))[0] == "191"
  tab.type("Look back at an episode", "60")
  expect tab.texts(css(".counts dd"))[0] == "58"
}
