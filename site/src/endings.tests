import test_tabs { BrowserTab, css }
import ./helpers {
  attributes, counts, found, lines_under, open_guide, owl_guide, profile_names, sentences,
  visit_connection, watch,
}
import ./rules/entries { Fact, disguise, note, relationship }
import ./rules/guide { Guide }
import ./twins { expect_alike }

with test_tabs

const dating = relationship(1, :love, "Cy", "is dating", "Di")
const bees = note(1, "Di", "keeps bees")

fn guide_with(facts: [Fact]) -> Guide { owl_guide(facts, others: ["Di"]) }

fn off_and_on() -> Guide {
  guide_with([
    dating.ended(3, "She leaves town"),
    Fact { ..dating, revealed: 5 },
    bees.ended(3, ""),
  ])
}

fn handed_on() -> Guide {
  guide_with([disguise(2, "Owl", "Ann").ended(3, ""), disguise(5, "Owl", "Bo").ended(6, "")])
}

test "nothing shows that something will end" {
  set_time_limit(2m)
  expect_alike(off_and_on(), guide_with([dating, bees]), 2, each(2, 6))
}

test "what has ended leaves the web, the counts and the search, and can start again" {
  tab = open_guide(off_and_on(), 2, "fan")
  tab.visit("/")
  expect counts(tab) == "5 3 0" and found(tab, "bees") == ["Di", "keeps bees"]
  watch(tab, 3)
  tab.visit("/")
  expect counts(tab) == "5 2 0" and found(tab, "bees") == [] and found(tab, "leaves") == []
  expect tab.count(css(".thread[data-bond=love]")) == 0
  watch(tab, 5)
  tab.visit("/")
  expect counts(tab) == "5 3 0" and tab.count(css(".thread[data-bond=love]")) == 1
  expect sentences(tab, "No longer") == []
  tab.visit("/?who=Di")
  expect sentences(tab, "Relationships") == ["Cy is dating Di"]
  expect sentences(tab, "No longer") == ["Cy is dating Di", "Di: keeps bees"]
}

test "it's under No longer in that episode's news and in its people's profiles" {
  tab = open_guide(off_and_on(), 3, "fan")
  split: List<Text> = ["Cy is dating Di", "She leaves town", "From episode 1 until 3"]
  both = split + ["Di: keeps bees", "From episode 1 until 3"]
  expect lines_under(tab, "No longer") == both and tab.count(css("del, .empty")) == 0
  tab.click(css(".sentence", text: "Cy is dating Di"))
  expect lines_under(tab, "No longer") == split
  expect sentences(tab, "Relationships") == ["Cy hunts Owl"]
  tab.click(css(".sentence", text: "Cy is dating Di"))
  expect lines_under(tab, "No longer") == both
  expect sentences(tab, "Relationships") == [] and sentences(tab, "Known so far") == []
}

test "once it's proved false, it's only under Turned out false" {
  tab = open_guide(guide_with([dating.ended(3, "").proved_false(6, "")]), 6, "fan")
  tab.visit(each("/", "/?who=Cy", "/?who=Di"))
  expect sentences(tab, "Turned out false") == ["Cy is dating Di"]
  expect sentences(tab, "No longer") == []
}

test "a mask that's put away is still its wearer's, until it's handed on" {
  tab = open_guide(handed_on(), each(3, 4), "fan")
  tab.visit("/")
  expect counts(tab) == "4 2 1"
  tab.visit("/?who=Ann")
  expect profile_names(tab) == ["Ann", "Also Owl"]
  expect lines_under(tab, "No longer") == ["Owl was worn by Ann", "From episode 2 until 3"]
  expect sentences(tab, "Unmasked") == []

  watch(tab, 5)
  tab.visit("/")
  expect counts(tab) == "5 2 0" and tab.count(css(".thread.shared-mask")) == 1
  tab.visit("/?who=Owl")
  expect profile_names(tab) == ["Owl"] and sentences(tab, "Shared masks") == ["Owl is worn by Bo"]
  expect tab.texts(css(".token.lit .name")) == ["Bo", "Cy", "Owl"]

  watch(tab, 6)
  tab.visit("/")
  expect counts(tab) == "5 2 0" and tab.count(css(".shared-mask")) == 0
  expect sentences(tab, "No longer") == ["Owl was worn by Bo"]
}

const through_the_past = "Nothing that still stands connects them, so this goes through the past."

fn captions(tab: BrowserTab) -> List<Text> { tab.texts(css(".caption text")) }

test "a connection goes through the past only if it has to, and never through a mistake" {
  guide = guide_with([
    relationship(1, :work, "Di", "works for", "Bo"),
    dating.ended(3, "").proved_false(6, ""),
    relationship(4, :other, "Bo", "owes", "Cy").proved_false(5, ""),
  ])

  tab = open_guide(guide, 3, "fan")
  expect visit_connection(tab, "Cy", "Ann") == [
    "They’re 3 steps apart, as of episode 3. {through_the_past}",
    "Cy is dating Di",
    "Ended in episode 3",
    "Di works for Bo",
    "Ann is the mother of Bo",
  ]
  expect attributes(tab, ".thread.lit", "data-bond") == ["family", "work", "love"]
  expect attributes(tab, ".thread.ended", "data-bond") == ["love"]
  expect captions(tab) == ["is the", "mother of", "works for", "is dating", "(ended)"]
  expect tab.texts(css(".legend li")).last() == "Ended"
  tab.click("Everyone")
  expect tab.count(css(".ended, [data-bond=love]")) == 0

  watch(tab, 4)
  expect visit_connection(tab, "Cy", "Di")
    == ["They’re 2 steps apart, as of episode 4.", "Bo owes Cy", "Di works for Bo"]
  expect tab.count(css(".ended")) == 0

  watch(tab, 5)
  expect visit_connection(tab, "Cy", "Di") == [
    "They’re 1 step apart, as of episode 5. {through_the_past}",
    "Cy is dating Di",
    "Ended in episode 3",
  ]

  watch(tab, 6)
  expect visit_connection(tab, "Cy", "Di") == ["Nothing that you know of connects them."]
}

test "a mask that was put away is a step only once it's shared" {
  episode = each(3, 4)
  tab = open_guide(handed_on(), episode, "fan")
  expect visit_connection(tab, "Cy", "Ann")
    == ["They’re 1 step apart, as of episode {episode}.", "Cy hunts Owl"]

  watch(tab, 5)
  expect visit_connection(tab, "Cy", "Ann") == [
    "They’re 3 steps apart, as of episode 5.",
    "Cy hunts Owl",
    "Owl is worn by Bo",
    "Ann is the mother of Bo",
  ]

  watch(tab, 6)
  expect visit_connection(tab, "Cy", "Ann") == [
    "They’re 2 steps apart, as of episode 6. {through_the_past}",
    "Cy hunts Owl",
    "Owl was worn by Ann",
    "Ended in episode 3",
  ]
  expect captions(tab) == ["hunts", "was worn by", "(ended)"]
  expect tab.count(css(".thread.ended")) == 1
}
