import test_tabs { css }
import ../helpers { open_guide, sample_at, sentences, watch }
import ../rules/model { Model }
import ../rules/stories { Story }

with test_tabs

test "the counts are of people, relationships and masks as they're believed to be" {
  tab = sample_at(1)
  for (episode, counts) in [
    (1, "8 9 0"),
    (3, "12 17 0"),
    (4, "13 19 1"),
    (6, "16 24 0"),
    (10, "13 28 4"),
  ] {
    watch(tab, episode)
    expect tab.texts(css(".counts dd")).join(" ") == counts
  }
}

test "the news has what this episode changed, and nothing older" {
  tab = sample_at(8)
  expect sentences(tab, "Unmasked") == ["Nobody is really The Ferryman"]
  expect sentences(tab, "Turned out false") == ["Wren Ashby is the daughter of Tobias Ashby"]
  expect tab.texts(css("[aria-label='New faces'] b")) == ["Marina Vale"]
  expect sentences(tab, "New relationships") == [
    "Marina Vale is the mother of Wren Ashby",
    "Sister Agnes is the twin of Marina Vale",
    "Tobias Ashby adopted Wren Ashby",
  ]
  expect sentences(tab, "Also learned") == ["Marina Vale: Went down with her ship."]
}

test "the cast lists an unmasked person once" {
  tab = sample_at(4)
  tab.click("Cast so far")
  expect tab.texts(css(".entry b"))[..3] == ["Captain Rook", "Doctor Sable", "Felix Dray"]
  expect tab.texts(css(".entry small"))[..3]
    == ["3 relationships", "1 relationship", "Also The Heron · 4 relationships"]
  expect tab.count(css(".entry")) == 13
}

test "someone who hasn't started sees nobody until he chooses an episode" {
  tab = sample_at(0)
  expect tab.is_visible("No spoilers here") and tab.count(css(".token")) == 0
  tab.click("Choose my episode")
  tab.click("Set my bookmark")
  expect tab.count(css(".token")) == 8
}

test "the counts and the lines that are drawn are the model's" {
  (seed, episode) = (each(0..6), each(2, 5))
  guide = Story.drawn(u64(seed)).guide()
  (tab, model) = (open_guide(guide, episode, "visitor"), Model(guide, episode))
  expect tab.texts(css(".counts dd")) == model.counts().map(count => "{count}")
  expect tab.count(css(".token")) == model.met.size
  expect tab.count(css(".token.dead")) == model.dead().size
  expect tab.count(css(".mask")) == model.counts()[2]
  expect tab.count(css(".thread.shared-mask")) == model.wearings().size
  expect tab.count(css(".thread:not(.shared-mask)")) == model.standing.count(fact => {
    fact.statement is :relationship(it) and not model.aliases(it.from).has(it.to)
  })
}
