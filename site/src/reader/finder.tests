import test_tabs { BrowserTab, css }
import ../helpers { choose, found, open_guide, profile_names, sample_at, watch }
import ../rules/entries { Character, disguise, relationship }
import ../rules/guide { Guide }
import ../rules/model { Model }
import ../rules/stories { Story }

with test_tabs

test "a search finds a mask's wearer only after the reveal" {
  tab = sample_at(6)
  expect found(tab, " HÉRON ") == ["The Heron"]
  watch(tab, 7)
  expect found(tab, "heron") == ["The Heron", "Really Isolde Thorne"]
}

test "later names and notes aren't searched, and nor are beliefs that were corrected" {
  tab = sample_at(5)
  expect found(tab, "marina") == []
  expect found(tab, "compass") == ["Wren Ashby", "Wears half of a brass compass on a string."]
  expect found(tab, "drowned")
    == ["Tobias Ashby", "Dead", "Drowned on the night the lamp went out."]
  expect found(tab, "crypt") == []
  watch(tab, 9)
  expect found(tab, "marina") == ["Marina Vale"] and found(tab, "drowned") == []
  expect found(tab, "compass")[0] == "The Ferryman"
}

test "names come before descriptions, and Enter opens the first" {
  tab = sample_at(1)
  expect found(tab, "wren") == ["Wren Ashby"]
  expect found(tab, "moss") == ["Granny Moss"]
  expect found(tab, "roo")[..2] == ["Captain Rook", "Pip Marlow"]
  tab.type("Search the cast", "to")
  tab.press("enter")
  expect tab.texts(css(".face h2")) == ["Tobias Ashby"] and tab.value("Search the cast") == ""
}

test "a mask's whole name comes first after the reveal, even if it's part of its wearer's" {
  names: List<Text> = ["Alfred", "Winifred", "Red", "Bo"]
  guide = Guide("Red", ["", "", ""], names.map(name => Character { name, debut: 1 }), [
    relationship(1, :rivalry, "Bo", "hunts", "Red"),
    disguise(3, "Red", "Winifred"),
  ])

  (tab, typed) = (open_guide(guide, 2, "fan"), each("Red", "red"))
  expect found(tab, typed) == ["Red", "Alfred", "Winifred"]
  watch(tab, 3)
  expect found(tab, typed) == ["Red", "Really Winifred", "Alfred"]
  choose(tab, "Search the cast", "Bo")
  choose(tab, "Find a connection to", typed)
  expect tab.texts(css(".connection h2, .verdict"))
    == ["Bo and Red", "They’re 1 step apart, as of episode 3."]
}

test "the people who are offered are the model's" {
  guide = Story.drawn(u64(each(0..6))).guide()
  (tab, model) = (open_guide(guide, 4, "visitor"), Model(guide, 4))
  for typed in ["lee", "owl", "&to="] {
    tab.type("Search the cast", typed)
    (by_name, by_words) = model.search(typed)
    offered = tab.texts(css(".found b")).map(name => model.aliases(name))
    expect offered.sorted() == (by_name + by_words).sorted()
  }

  tab.press("enter")
  expect profile_names(tab).any(heading => heading.ends_with("R&to=Bo #1?"))
}

fn crew_of(count: Size) -> BrowserTab {
  crew = List.filled_by(count, i => Character { name: "Hand {i + 100}", debut: 1, about: "Sails." })
  open_guide(Guide("The Crew", [""], crew), 1, "fan")
}

test "both fields list everyone who matches, however large the cast" {
  set_time_limit(2m)
  count = each(2, 51, 260)
  tab = crew_of(count)
  everyone = List.filled_by(count, i => "Hand {i + 100}")
  tab.type("Search the cast", "sails")
  expect tab.texts(css(".found b")) == everyone
  tab.press("enter")
  tab.type("Find a connection to", "hand")
  expect tab.texts(css(".found b")) == everyone[1..]
}
