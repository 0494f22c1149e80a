import test_tabs { BrowserTab, css, open_tab }
import ../helpers { sample_at, watch }

with test_tabs

fn now(tab: BrowserTab) -> List<Text> { tab.texts(css(".now > *, .locked")) }

test "the bookmark starts at episode 1, offers the next, and outlasts a reload" {
  tab = open_tab("/")
  expect now(tab) == ["Episode 1 of 10", "The Dark Lighthouse", "9 episodes hidden"]
  tab.click("I’ve watched more")
  tab.click("Set my bookmark")
  tab.reload()
  expect now(tab) == ["Episode 2 of 10", "A Feather on the Sill", "8 episodes hidden"]
}

test "nothing moves until the question is answered" {
  tab = open_tab("/")
  tab.click("I’ve watched more")
  tab.click("One more")
  expect tab.is_visible("Everything after episode 3 will stay hidden.")
  for wrong in ["", "11", "-1", "two"] {
    tab.type("Last episode watched", wrong)
    expect tab.is_disabled("Set my bookmark") and tab.is_visible("Enter a number from 0 to 10.")
  }

  tab.type("Last episode watched", "9")
  tab.click("Cancel")
  expect now(tab)[0] == "Episode 1 of 10"
}

test "the slider looks back, and stops at the bookmark" {
  tab = sample_at(4)
  expect tab.attribute("Look back at an episode", "max") == "4"
  tab.type("Look back at an episode", "2")
  expect now(tab) == ["Episode 2 of 10", "A Feather on the Sill", "6 episodes hidden"]
  watch(tab, 5)
  expect now(tab)[0] == "Episode 5 of 10" and tab.value("Look back at an episode") == "5"
}

test "a bookmark that's moved back in another tab hides things in this one" {
  tab = sample_at(8)
  tab.type("Look back at an episode", "6")
  watch(open_tab("/"), 3)
  expect now(tab) == ["Episode 3 of 10", "The Governor’s Ball", "7 episodes hidden"]
}

test "a typed number replaces the one that's offered" {
  tab = sample_at(0)
  tab.click("Choose my episode")
  tab.press("0")
  expect tab.value("Last episode watched") == "0"
}
