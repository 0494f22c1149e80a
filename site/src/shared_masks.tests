import test_tabs { BrowserTab, css }
import ./helpers { open_guide, owl_guide }
import ./rules/entries { disguise }

with test_tabs

fn counts(tab: BrowserTab) -> Text {
  tab.visit("/")
  tab.texts(css(".counts dd")).join(" ")
}

fn names(tab: BrowserTab, name: Str) -> List<Text> {
  tab.visit("/?who={name}")
  tab.texts(css(".face :is(h2, h3)"))
}

// The verdict, and then each step.
fn connection(tab: BrowserTab, from: Str, to: Str) -> List<Text> {
  tab.visit("/?who={from}&to={to}")
  tab.texts(css(".verdict, .hop"))
}

test "two wearers of one mask are two people" {
  tab = open_guide(owl_guide([disguise(4, "Owl", "Ann"), disguise(4, "Owl", "Bo")]), 4, "fan")
  expect names(tab, "Bo") == ["Bo"]
  expect connection(tab, "Ann", "Bo")
    == ["They’re 1 step apart, as of episode 4.", "Ann is the mother of Bo"]
  expect counts(tab) == "4 2 0"
}
