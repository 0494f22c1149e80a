import test_tabs { css }
import ./helpers {
  attributes, choose, counts, open_editor, open_guide, owl_guide, profile_names, sentences,
  visit_connection, watch,
}
import ./rules/entries { Fact, disguise }
import ./twins { expect_alike }

with test_tabs

test "two wearers of one mask are two people" {
  tab = open_guide(owl_guide([disguise(4, "Owl", "Ann"), disguise(4, "Owl", "Bo")]), 4, "fan")
  tab.visit("/?who=Bo")
  expect profile_names(tab) == ["Bo"]
  expect visit_connection(tab, "Ann", "Bo")
    == ["They’re 1 step apart, as of episode 4.", "Ann is the mother of Bo"]
  tab.visit("/")
  expect counts(tab) == "4 2 0"
}

test "a shared mask has a line to each wearer, which a connection can follow" {
  tab = open_guide(owl_guide([disguise(4, "Owl", "Ann"), disguise(4, "Owl", "Bo")]), 3, "fan")
  expect visit_connection(tab, "Cy", "Bo") == ["Nothing that you know of connects them."]
  expect tab.texts(css(".legend li")) == ["Family", "Enemies"]
  watch(tab, 4)
  expect visit_connection(tab, "Cy", "Bo")
    == ["They’re 2 steps apart, as of episode 4.", "Cy hunts Owl", "Owl is worn by Bo"]
  expect tab.texts(css(".caption text")) == ["hunts", "is worn by"]
  expect tab.texts(css(".legend li")) == ["Family", "Enemies", "Shared mask"]
  expect attributes(tab, ".thread", "data-bond") == ["family", "rivalry", "", ""]
  expect tab.count(css(".thread.shared-mask")) == 2

  tab.visit("/?who=Owl")
  expect attributes(tab, ".token.lit", "aria-label") == ["Ann", "Bo", "Cy", "Owl"]
  tab.click("Everyone")
  tab.click("Cast so far")
  expect tab.texts(css(".entry small")) == List.filled(4, "1 relationship")
}

test "a shared mask is worn, and not unmasked, in the news and in both profiles" {
  tab = open_guide(owl_guide([disguise(4, "Owl", "Ann"), disguise(4, "Owl", "Bo")]), 4, "fan")
  both: List<Text> = ["Owl is worn by Ann", "Owl is worn by Bo"]
  expect tab.texts(css(".sentence")) == both and sentences(tab, "Shared masks") == both
  tab.type("Search the cast", "owl")
  expect tab.texts(css(".found")) == ["Owl"]
  tab.press("enter")
  expect tab.texts(css(".sentence")) == both + ["Cy hunts Owl"]
  tab.click(css(".sentence", text: "Owl is worn by Bo"))
  expect profile_names(tab) == ["Bo"]
  expect tab.texts(css(".sentence")) == ["Owl is worn by Bo", "Ann is the mother of Bo"]
  tab.click(css(".sentence", text: "Owl is worn by Bo"))
  expect profile_names(tab) == ["Owl"]
}

test "nothing shows that a mask is shared before its second wearer is revealed" {
  set_time_limit(2m)
  both = owl_guide([disguise(2, "Owl", "Ann"), disguise(4, "Owl", "Bo")])
  expect_alike(both, owl_guide([disguise(2, "Owl", "Ann")]), 3, each(3, 6))
}

test "a mask leaves its wearer when a second is revealed, and joins whoever is left" {
  first = disguise(2, "Owl", "Ann")
  is_disproved = each(false, true)
  facts = [if is_disproved { first.proved_false(5, "") } else { first }, disguise(4, "Owl", "Bo")]
  tab = open_guide(owl_guide(facts), 3, "fan")
  tab.visit("/")
  expect counts(tab) == "3 2 1"
  tab.visit("/?who=Ann")
  expect profile_names(tab) == ["Ann", "Also Owl"]
  expect visit_connection(tab, "Cy", "Ann")
    == ["They’re 1 step apart, as of episode 3.", "Cy hunts Owl"]

  watch(tab, 4)
  tab.visit("/")
  expect counts(tab) == "4 2 0"
  expect visit_connection(tab, "Ann", "Bo")[1..] == ["Ann is the mother of Bo"]
  expect visit_connection(tab, "Cy", "Bo")[1..] == ["Cy hunts Owl", "Owl is worn by Bo"]
  if not is_disproved { return }

  watch(tab, 5)
  tab.visit("/")
  expect counts(tab) == "3 2 1"
  tab.visit("/?who=Bo")
  expect profile_names(tab) == ["Bo", "Also Owl"]
  expect sentences(tab, "Unmasked") == ["Owl is really Bo"]
  tab.visit("/?who=Ann")
  expect profile_names(tab) == ["Ann"]
  expect sentences(tab, "Turned out false") == ["Owl is really Ann"]
}

test "a mask over a mask is shared once the one under it is" {
  var facts: List<Fact> = [
    disguise(2, "Fox", "Owl"),
    disguise(2, "Fox", "Ann"),
    disguise(2, "Owl", "Ann"),
  ]

  facts.swap(0, each(0, 1, 2))
  facts.swap(1, each(1, 2))
  tab = open_guide(owl_guide(facts + [disguise(4, "Owl", "Bo")], others: ["Fox"]), 2, "fan")
  tab.visit("/")
  expect counts(tab) == "3 2 2"
  tab.visit("/?who=Fox")
  expect profile_names(tab) == ["Ann", "Also Fox", "Also Owl"]
  watch(tab, 4)
  tab.visit("/")
  expect counts(tab) == "5 2 0"
  tab.visit("/?who=Fox")
  expect profile_names(tab) == ["Fox"]
  expect sentences(tab, "Shared masks") == ["Fox is worn by Ann", "Fox is worn by Owl"]
}

test "the editor takes a second wearer, and says what that means" {
  tab = open_guide(owl_guide([disguise(1, "Owl", "Ann")]), 6, "author")
  open_editor(tab)
  tab.click("Disguises")
  tab.click("Add a disguise")
  expect tab.has_text(css(".hint"), "it’s shared")
  expect tab.has_text(css(".hint"), "can’t tell which wearer did what the mask did")
  choose(tab, "The secret identity", "Owl")
  choose(tab, "Is really", "Bo")
  tab.type("Revealed in episode", "4")
  tab.click("Save")
  tab.click("Done")
  tab.visit("/")
  expect counts(tab) == "4 2 0"
}
