import test_tabs { BrowserTab, css }
import ./helpers {
  attributes, choose, counts, fill, found, lines_under, open_editor, open_guide, owl_guide, problem,
  saved_guide, sentences, visit_connection, watch,
}
import ./rules/entries { Character, Fact, death, disguise }
import ./rules/guide { Guide }
import ./twins { expect_alike }

with test_tabs

const fall = death(2, "Owl", "Fell from the tower")
const unmasking = disguise(4, "Owl", "Ann")

fn guide_with(facts: [Fact]) -> Guide { owl_guide(facts, others: ["Di"]) }

fn faked() -> Guide { guide_with([fall.proved_false(5, ""), unmasking]) }

fn shared() -> Guide {
  guide_with([
    disguise(2, "Owl", "Ann"),
    disguise(2, "Owl", "Bo"),
    death(3, "Ann", "").ended(5, ""),
    death(4, "Owl", ""),
  ])
}

// Those whom the picture marks, both by sight and to a screen reader.
fn marked(tab: BrowserTab) -> List<Text> {
  labels = attributes(tab, ".token", "aria-label")
    .filter_map(it => it.strip_suffix(", dead").map(name => Text(name)))
  expect tab.count(css(".token .skull")) == labels.size
  expect tab.texts(css(".legend li")).has("Dead") == not labels.is_empty()
  labels
}

test "a death marks whoever goes by that name, until it's corrected" {
  tab = open_guide(faked(), 1, "fan")
  places = attributes(tab, ".token", "transform")
  expect marked(tab) == []
  for episode in [2, 3] {
    watch(tab, episode)
    expect marked(tab) == ["Owl"] and attributes(tab, ".token", "transform") == places
    tab.visit("/")
    expect counts(tab) == "5 2 0"
  }

  watch(tab, 4)
  expect marked(tab) == ["Ann", "Owl"]
  tab.visit("/")
  expect counts(tab) == "4 2 1"
  watch(tab, 5)
  expect marked(tab) == []
}

test "the mark is in the cast list, the search and the profile too" {
  (episode, mark): (Size, List<Text>) = each((4, ["Dead"]), (5, []))
  tab = open_guide(faked(), episode, "fan")
  tab.click("Cast so far")
  expect lines_under(tab, "A to Z")[..3 + mark.size]
    == ["Ann"] + mark + ["Also Owl · 2 relationships", "Bo"]
  expect tab.texts(css(".dead-mark")) == mark
  expect found(tab, "owl") == ["Owl"] + mark + ["Really Ann"] and found(tab, "bo") == ["Bo"]
  tab.visit("/?who=Ann")
  expect tab.texts(css(".face :is(h2, h3, .dead-mark)")) == ["Ann"] + mark + ["Also Owl"] + mark
}

test "a shared mask and its wearers die apart" {
  tab = open_guide(shared(), 3, "fan")
  expect marked(tab) == ["Ann"]
  expect visit_connection(tab, "Ann", "Bo")
    == ["They’re 1 step apart, as of episode 3.", "Ann is the mother of Bo"]
  watch(tab, 4)
  expect marked(tab) == ["Ann", "Owl"]
  watch(tab, 5)
  expect marked(tab) == ["Owl"]
}

test "a death is in the news and the profile with its words, which aren't searched" {
  tab = open_guide(faked(), 2, "fan")
  told: List<Text> = ["Owl is dead", "Fell from the tower", "Episode 2"]
  expect lines_under(tab, "Deaths") == told
    and found(tab, "tower") == []
    and found(tab, "dead") == []
  watch(tab, 3)
  tab.visit("/")
  expect counts(tab) == "5 2 0" and lines_under(tab, "Deaths") == []
  tab.visit("/?who=Owl")
  expect lines_under(tab, "Deaths") == told
  watch(tab, 5)
  expect sentences(tab, "Deaths") == [] and sentences(tab, "Turned out false") == ["Owl is dead"]
}

test "a faked death looks like a real one until it's corrected" {
  set_time_limit(2m)
  (episode, watched) = each((2, 2), (3, 6), (4, 4), (4, 6))
  expect_alike(faked(), guide_with([fall, unmasking]), episode, watched)
}

test "nothing shows that someone will die, or come back" {
  set_time_limit(2m)
  if each(true, false) { return expect_alike(faked(), guide_with([]), 1, 6) }
  expect_alike(guide_with([fall.ended(4, "Wakes.")]), guide_with([fall]), 3, 6)
}

test "someone who has come back was dead" {
  tab = open_guide(shared(), 5, "fan")
  tab.visit(each("/", "/?who=Ann"))
  expect lines_under(tab, "No longer") == ["Ann was dead", "From episode 3 until 5"]
  expect sentences(tab, "Deaths") == []
}

test "a death is entered once in an episode, and not before its character is seen" {
  guide = guide_with([]).changed(:add_character(Character { name: "Ed", debut: 3 }))
  tab = open_guide(guide, 6, "author")
  open_editor(tab)
  for target in ["Deaths", "Add a death"] { tab.click(target) }
  expect tab.has_text(css(".hint"), "A shared mask’s death marks none of its wearers")
  expect tab.has_text(css(".hint"), "can’t tell which wearer died, so enter that death too")

  again = "That’s already in the guide. To change how it turns out, edit that entry."
  early = "“Ed is dead” is revealed in episode 2, which would give away Ed before they’ve appeared."
  for (name, how, revealed, expected) in [
    ("Ann", "", "2", ""),
    ("Ann", "", "2", again),
    ("Ann", "Poison", "2", again),
    ("Ed", "", "2", early),
    ("Ann", " Poison ", "4", ""),
  ] {
    choose(tab, "Who", name)
    fill(tab, [("How, if you like", how), ("Revealed in episode", revealed)])
    tab.click("Save and add another")
    expect problem(tab) == expected
  }

  expect saved_guide(tab).facts == guide.facts + [death(2, "Ann", ""), death(4, "Ann", "Poison")]
}

test "a death and its ending follow a new name, go with their character, and come back with Undo" {
  tab = open_guide(shared(), 5, "author")
  open_editor(tab)
  tab.click("Edit Ann")
  tab.type("Name", "Anna")
  tab.click("Save")
  tab.click("Remove Anna")
  expect tab.is_visible("3 entries about them will go too.")
  tab.click("Remove")
  tab.click("Deaths")
  expect tab.texts(css("tbody td:not(:last-child)")) == ["Owl is dead", "Episode 4", "", ""]
  tab.click("Undo")
  expect tab.texts(css("tbody td:not(:last-child)"))[..4]
    == ["Anna is dead", "Episode 3", "Episode 5", ""]
  tab.reload()
  expect lines_under(tab, "No longer") == ["Anna was dead", "From episode 3 until 5"]
}
