// The order of the panel's lists, and where their rows lead.
import test_tabs { BrowserTab, css }
import ../helpers { attributes, open_guide }
import ../rules/entries { Character, Fact, death, disguise, note, relationship }
import ../rules/guide { Guide }

with test_tabs

fn guide_with(facts: [Fact]) -> Guide {
  names: List<Text> = ["Ann", "Bo", "Cy", "Owl", "Fox", "Di"]
  cast = names.map(name => Character { name, debut: if name == "Di" { 2 } else { 1 } })
  Guide("Rows", ["", ""], cast, facts)
}

// Episode 2 has something for every list, and it's all about Ann.
fn eventful() -> Guide {
  guide_with([
    relationship(1, :love, "Ann", "loves", "Bo").ended(2, ""),
    relationship(1, :rivalry, "Ann", "fears", "Cy").proved_false(2, ""),
    disguise(2, "Owl", "Ann"),
    disguise(2, "Fox", "Ann"),
    disguise(2, "Fox", "Bo"),
    relationship(2, :work, "Ann", "hires", "Di"),
    note(2, "Ann", "Hums."),
    death(2, "Ann", ""),
  ])
}

// Goes to `address`, presses the row, and returns the address that it leads to.
fn follow(tab: BrowserTab, address: Str, sentence: Str) -> Text {
  tab.visit(address)
  tab.click(css(".sentence", text: sentence))
  tab.address()
}

test "the news and a profile each have their lists in one order" {
  tab = open_guide(eventful(), 2, "fan")
  expect attributes(tab, ".group", "aria-label") == [
    "Unmasked", "Shared masks", "Deaths", "No longer", "Turned out false", "New faces",
    "New relationships", "Also learned",
  ]
  tab.visit("/?who=Ann")
  expect attributes(tab, ".group", "aria-label") == [
    "Deaths", "Unmasked", "Shared masks", "Known so far", "Relationships", "No longer",
    "Turned out false",
  ]
}

test "a row leads to its first name, but from a profile to the other person or the mask" {
  tab = open_guide(eventful(), 2, "fan")
  for (sentence, from_news, from_ann) in [
    ("Ann loves Bo", "Ann", "Bo"),
    ("Ann fears Cy", "Ann", "Cy"),
    ("Ann hires Di", "Ann", "Di"),
    ("Fox is worn by Ann", "Fox", "Fox"),
    ("Owl is really Ann", "Owl", "Owl"),
    ("Ann is dead", "Ann", "Ann"),
  ] {
    expect follow(tab, "/", sentence) == "/?who={from_news}"
    expect follow(tab, "/?who=Ann", sentence) == "/?who={from_ann}"
  }

  expect follow(tab, "/?who=Fox", "Fox is worn by Bo") == "/?who=Bo"
}

test "a disguise that's over or false has its own words, and leads from the mask to its wearer" {
  tab = open_guide(
    guide_with([
      disguise(1, "Owl", "Ann").ended(2, ""),
      disguise(1, "Fox", "Bo").proved_false(2, ""),
      disguise(2, "Fox", "Cy"),
      disguise(2, "Fox", "Di"),
    ]),
    2,
    "fan",
  )

  expect follow(tab, "/", "Owl was worn by Ann") == "/?who=Owl"
  expect follow(tab, "/?who=Owl", "Owl was worn by Ann") == "/?who=Ann"
  expect follow(tab, "/?who=Fox", "Fox is really Bo") == "/?who=Bo"
  expect follow(tab, "/?who=Bo", "Fox is really Bo") == "/?who=Fox"
}
