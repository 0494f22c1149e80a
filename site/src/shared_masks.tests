import test_tabs { BrowserTab, css }
import ./helpers { attributes, open_guide, owl_guide, watch }
import ./rules/entries { disguise }

with test_tabs

fn counts(tab: BrowserTab) -> Text {
  tab.visit("/")
  tab.texts(css(".counts dd")).join(" ")
}

fn names(tab: BrowserTab, name: Str) -> List<Text> {
  tab.visit("/?who={name}")
  tab.texts(css(".face :is(h2, h3)"))
}

// The verdict, and then each step.
fn connection(tab: BrowserTab, from: Str, to: Str) -> List<Text> {
  tab.visit("/?who={from}&to={to}")
  tab.texts(css(".verdict, .hop"))
}

test "two wearers of one mask are two people" {
  tab = open_guide(owl_guide([disguise(4, "Owl", "Ann"), disguise(4, "Owl", "Bo")]), 4, "fan")
  expect names(tab, "Bo") == ["Bo"]
  expect connection(tab, "Ann", "Bo")
    == ["They’re 1 step apart, as of episode 4.", "Ann is the mother of Bo"]
  expect counts(tab) == "4 2 0"
}

test "a shared mask has a line to each wearer, which a connection can follow" {
  tab = open_guide(owl_guide([disguise(4, "Owl", "Ann"), disguise(4, "Owl", "Bo")]), 3, "fan")
  expect connection(tab, "Cy", "Bo") == ["Nothing that you know of connects them."]
  expect tab.texts(css(".legend li")) == ["Family", "Enemies"]
  watch(tab, 4)
  expect connection(tab, "Cy", "Bo")
    == ["They’re 2 steps apart, as of episode 4.", "Cy hunts Owl", "Owl is worn by Bo"]
  expect tab.texts(css(".caption text")) == ["hunts", "is worn by"]
  expect tab.texts(css(".legend li")) == ["Family", "Enemies", "Shared mask"]
  expect attributes(tab, ".thread", "data-bond") == ["family", "rivalry", "", ""]
  expect tab.count(css(".thread.shared-mask")) == 2

  tab.visit("/?who=Owl")
  expect attributes(tab, ".token.lit", "aria-label") == ["Ann", "Bo", "Cy", "Owl"]
  tab.click("Everyone")
  tab.click("Cast so far")
  expect tab.texts(css(".entry small")) == List.filled(4, "1 relationship")
}
