import json
import test_tabs { BrowserTab, css, open_blank_tab, open_tab, wait }
import ./rules/entries { Character, Fact, relationship }
import ./rules/guide { Guide }
import ./rules/sample { saltlight }
import ./rules/shelf { Shelf }

pub fn watch(tab: BrowserTab, episode: Int) {
  tab.click(
    if tab.is_visible("Move my bookmark") { "Move my bookmark" } else { "I’ve watched more" }
  )
  tab.type("Last episode watched", "{episode}")
  tab.click("Set my bookmark")
  wait(1s)
}

// The sample, for a visitor who has watched up to `episode`.
pub fn sample_at(episode: Int) -> BrowserTab {
  tab = open_tab("/")
  watch(tab, episode)
  tab
}

// This is spelled out apart from saving.stet, so that a change of key can't go unnoticed.
pub const shelf_key = "character-web"

pub fn saved_text(tab: BrowserTab) -> Text { tab.stored(:local, shelf_key) else "" }

pub fn saved_shelf(tab: BrowserTab) -> Shelf { json.decode<Shelf>(saved_text(tab)) }

pub fn saved_guides(tab: BrowserTab) -> List<Guide> { saved_shelf(tab).books.map(it => it.guide) }

// The first guide on the shelf that's saved.
pub fn saved_guide(tab: BrowserTab) -> Guide { saved_guides(tab)[0] }

// These save as another tab might. A tab that's frozen doesn't hear of it.
pub fn store_text(tab: BrowserTab, text: Str, is_heard: Bool = true) {
  tab.store(:local, shelf_key, text, is_heard: is_heard)
}

pub fn store_shelf(tab: BrowserTab, shelf: Shelf, is_heard: Bool = true) {
  store_text(tab, json.encode(shelf), is_heard: is_heard)
}

// Saves a shelf that has just this guide.
pub fn store_guide(tab: BrowserTab, guide: Guide, watched: Size) {
  var shelf = Shelf()
  shelf.restore(1, saltlight, guide)
  shelf.set_watched(1, watched)
  store_shelf(tab, shelf)
}

pub fn open_guide(guide: Guide, watched: Size, browser: Str) -> BrowserTab {
  tab = open_blank_tab(browser: browser)
  store_guide(tab, guide, watched)
  tab.visit("/")
  tab
}

// An attribute of each of the elements that match, which have to be siblings.
pub fn attributes(tab: BrowserTab, selector: Str, name: Str) -> List<Text> {
  List.filled_by(
    tab.count(css(selector)),
    i => tab.attribute(css(":nth-child({i + 1} of {selector})"), name) else "",
  )
}

pub fn picture(tab: BrowserTab) -> List<Text> {
  var parts = attributes(tab, ".web", "viewBox")
  for name in ["class", "style", "transform"] { parts += attributes(tab, ".token", name) }
  for name in ["class", "data-bond", "d"] { parts += attributes(tab, ".thread", name) }
  parts
}

// A selector for the token that has this name, dead or alive.
pub fn token(name: Str) -> Text {
  ".token:is([aria-label='{name}'], [aria-label='{name}, dead'])"
}

pub fn pick(tab: BrowserTab, name: Str) { tab.click(css("{token(name)} circle")) }

// The sentences in one of the panel's lists.
pub fn sentences(tab: BrowserTab, title: Str) -> List<Text> {
  tab.texts(css(".group[aria-label='{title}'] .sentence"))
}

pub fn open_editor(tab: BrowserTab) {
  tab.click("Edit")
  if tab.is_visible("Show me everything") { tab.click("Show me everything") }
}

// For a character who has entries.
pub fn remove_character(tab: BrowserTab, name: Str) {
  tab.click("Remove {name}")
  tab.click("Remove")
}

// Types each text into the field that has that label.
pub fn fill(tab: BrowserTab, answers: [(Str, Str)]) {
  for (label, text) in answers { tab.type(label, text) }
}

pub fn problem(tab: BrowserTab) -> Text { tab.texts(css("dialog [role=alert]")).join("") }

pub fn status(tab: BrowserTab) -> Text { tab.texts(css(".editor hgroup p")).join("") }

// Picks the first name that a field offers for what's typed.
pub fn choose(tab: BrowserTab, label: Str, typed: Str) {
  tab.type(label, typed)
  tab.press("enter")
}

pub fn start_guide(tab: BrowserTab, title: Str, episode_count: Int) {
  tab.click("Guides")
  tab.click("Start my own guide")
  fill(tab, [("Title", title), ("Number of episodes", "{episode_count}")])
  tab.click("Save")
}

// A guide of six episodes that has these facts too. Everyone is met in the first.
pub fn owl_guide(facts: [Fact], others: [Text] = []) -> Guide {
  names: List<Text> = ["Ann", "Bo", "Cy", "Owl"]
  opening: List<Fact> = [
    relationship(1, :family, "Ann", "is the mother of", "Bo"),
    relationship(1, :rivalry, "Cy", "hunts", "Owl"),
  ]

  cast = (names + others).map(name => Character { name, debut: 1 })
  Guide("The Owl", List.filled(6, ""), cast, opening + facts)
}

// The guide's title, and the episode that's shown.
pub fn heading(tab: BrowserTab) -> List<Text> { tab.texts(css("h1, .now small")) }

// Opens the Guides menu for each guide's title and bookmark, and closes it again.
pub fn guides_listed(tab: BrowserTab) -> List<Text> {
  tab.click("Guides")
  spines = tab.texts(css(".spine"))
  tab.press("escape")
  spines
}

// The people, the relationships and the unmasked, which show while nobody is picked.
pub fn counts(tab: BrowserTab) -> Text { tab.texts(css(".counts dd")).join(" ") }

// The names at the top of the profile that's open.
pub fn profile_names(tab: BrowserTab) -> List<Text> { tab.texts(css(".face :is(h2, h3)")) }

// Goes to a connection's address, and returns the verdict and then each step.
pub fn visit_connection(tab: BrowserTab, from: Str, to: Str) -> List<Text> {
  tab.visit("/?who={from}&to={to}")
  tab.texts(css(".verdict, .hop > *"))
}

// Each line of each row, in one of the panel's lists.
pub fn lines_under(tab: BrowserTab, title: Str) -> List<Text> {
  tab.texts(css(".group[aria-label='{title}'] .words > *"))
}

// The lines of what a search offers.
pub fn found(tab: BrowserTab, query: Str) -> List<Text> {
  tab.type("Search the cast", query)
  texts = tab.texts(css(".found > *"))
  tab.press("escape")
  texts
}
