// Steps for twins: two tabs that nothing on the screen may tell apart.
import test_tabs { BrowserTab, css, wait }
import ./helpers { attributes, open_guide, picture }
import ./rules/guide { Guide }

pub fn open_twins(one: Guide, other: Guide, watched: Size) -> List<BrowserTab> {
  [open_guide(one, watched, "one"), open_guide(other, watched, "other")]
}

// The controls and the address, all the words, the tab's title, the picture, and how many elements
// there are.
pub fn look(tab: BrowserTab) -> List<Text> {
  [tab.screen(), tab.title(), "{tab.count(css("*"))}"] + tab.texts(css("body")) + picture(tab)
}

// Both tabs take the step, and have to look the same after it.
pub fn in_both(tabs: [BrowserTab], step: fn(BrowserTab)) {
  for tab in tabs { step(tab) }
  expect look(tabs[0]) == look(tabs[1])
}

// Compares the twins at each step through the news, the cast, the `searches`, each person by a
// click, a connection, each name by Enter, and the `addresses`. A search that finds nobody moves
// the test to Chromium, which is too slow for many guides. To visit an address ends a look back.
pub fn tour(tabs: [BrowserTab], searches: [Text], addresses: [Text] = []) {
  expect look(tabs[0]) == look(tabs[1])
  people = attributes(tabs[0], ".token:not(.mask)", "aria-label")
  if not people.is_empty() {
    in_both(tabs, tab => tab.click("Cast so far"))
    for typed in searches { in_both(tabs, tab => tab.type("Search the cast", typed)) }
    for label in people {
      in_both(tabs, tab => tab.fire_event(token_with(label), "click"))
    }

    if people.size > 1 {
      in_both(tabs, tab => tab.type("Find a connection to", people[0].replace(", dead", "")))
      in_both(tabs, tab => tab.press("enter"))
    }

    in_both(tabs, tab => tab.click("Everyone"))
    for label in attributes(tabs[0], ".token", "aria-label") {
      in_both(tabs, tab => tab.press_in(token_with(label), "enter"))
    }
  }

  for address in addresses { in_both(tabs, tab => tab.visit(address)) }
}

fn token_with(label: Str) -> Text { css(".token[aria-label='{label}']") }

// Expects two guides about the Owl to look the same at `episode`, to a visitor who has got as far
// as `watched`.
pub fn expect_alike(one: Guide, other: Guide, episode: Int, watched: Size) {
  tabs = open_twins(one, other, watched)
  for tab in tabs {
    tab.set_reduced_motion(true)
    tab.type("Look back at an episode", "{episode}")
  }

  wait(1s)
  tour(tabs, ["a", "owl"])
}
