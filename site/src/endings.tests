import test_tabs { css }
import ./helpers {
  counts, expect_alike, found, lines_under, names, open_guide, owl_guide, sentences, watch,
}
import ./rules/entries { Fact, disguise, note, relationship }
import ./rules/guide { Guide }

with test_tabs

const dating = relationship(1, :love, "Cy", "is dating", "Di")
const bees = note(1, "Di", "keeps bees")

fn guide_with(facts: [Fact]) -> Guide { owl_guide(facts, others: ["Di"]) }

fn off_and_on() -> Guide {
  guide_with([
    dating.ended(3, "She leaves town"),
    Fact { ..dating, revealed: 5 },
    bees.ended(3, ""),
  ])
}

fn handed_on() -> Guide {
  guide_with([disguise(2, "Owl", "Ann").ended(3, ""), disguise(5, "Owl", "Bo").ended(6, "")])
}

test "nothing shows that something will end" {
  expect_alike(off_and_on(), guide_with([dating, bees]), 2, each(2, 6))
}

test "what has ended leaves the web, the counts and the search, and can start again" {
  tab = open_guide(off_and_on(), 2, "fan")
  expect counts(tab) == "5 3 0" and found(tab, "bees") == ["Di", "keeps bees"]
  watch(tab, 3)
  expect counts(tab) == "5 2 0" and found(tab, "bees") == [] and found(tab, "leaves") == []
  expect tab.count(css(".thread[data-bond=love]")) == 0
  watch(tab, 5)
  expect counts(tab) == "5 3 0" and tab.count(css(".thread[data-bond=love]")) == 1
  expect sentences(tab, "No longer") == []
  tab.visit("/?who=Di")
  expect sentences(tab, "Relationships") == ["Cy is dating Di"]
  expect sentences(tab, "No longer") == ["Cy is dating Di", "Di: keeps bees"]
}

test "it's under No longer in that episode's news and in its people's profiles" {
  tab = open_guide(off_and_on(), 3, "fan")
  split: List<Text> = ["Cy is dating Di", "She leaves town", "From episode 1 until 3"]
  both = split + ["Di: keeps bees", "From episode 1 until 3"]
  expect lines_under(tab, "No longer") == both and tab.count(css("del, .empty")) == 0
  tab.click(css(".sentence", text: "Cy is dating Di"))
  expect lines_under(tab, "No longer") == split
  expect sentences(tab, "Relationships") == ["Cy hunts Owl"]
  tab.click(css(".sentence", text: "Cy is dating Di"))
  expect lines_under(tab, "No longer") == both
  expect sentences(tab, "Relationships") == [] and sentences(tab, "Known so far") == []
}

test "once it's proved false, it's only under Turned out false" {
  tab = open_guide(guide_with([dating.ended(3, "").proved_false(6, "")]), 6, "fan")
  tab.visit(each("/", "/?who=Cy", "/?who=Di"))
  expect sentences(tab, "Turned out false") == ["Cy is dating Di"]
  expect sentences(tab, "No longer") == []
}

test "a mask that's put away is still its wearer's, until it's handed on" {
  tab = open_guide(handed_on(), each(3, 4), "fan")
  expect counts(tab) == "4 2 1" and names(tab, "Ann") == ["Ann", "Also Owl"]
  expect lines_under(tab, "No longer") == ["Owl was worn by Ann", "From episode 2 until 3"]
  expect sentences(tab, "Unmasked") == []

  watch(tab, 5)
  expect counts(tab) == "5 2 0" and tab.count(css(".thread.shared-mask")) == 1
  expect names(tab, "Owl") == ["Owl"] and sentences(tab, "Shared masks") == ["Owl is worn by Bo"]
  expect tab.texts(css(".token.lit .name")) == ["Bo", "Cy", "Owl"]

  watch(tab, 6)
  expect counts(tab) == "5 2 0" and tab.count(css(".shared-mask")) == 0
  expect sentences(tab, "No longer") == ["Owl was worn by Bo"]
}
