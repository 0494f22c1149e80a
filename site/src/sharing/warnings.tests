// What Share says when a link can open on someone who has several names.
import test_tabs { BrowserTab, becomes_true, css, open_tab }
import ../helpers { choose, open_guide, profile_names, sample_at, watch }
import ../rules/model { Model }
import ../rules/sample { saltlight }
import ../rules/stories { Story, episode_count }
import ./steps { link_from }
import ../rules/entries { Character, disguise }
import ../rules/guide { Guide }

with test_tabs

// They have to be the same before and after the box is ticked.
fn warnings(tab: BrowserTab) -> List<Text> {
  tab.click("Share")
  unticked = tab.texts(css("dialog .warning"))
  tab.click(css("dialog [type=checkbox]"))
  expect tab.texts(css("dialog .warning")) == unticked
  tab.click("Close")
  unticked
}

fn lands_on(name: Str, other: Str) -> Text {
  "With this ticked, a friend will land on {name}, who is also {other}. "
    + "If they asked about {other}, that gives away the secret. To send that name instead, "
}

const by_a_search = "close this, type it in “Search the cast”, and share again."

fn by_a_connection(field: Str) -> Text {
  "close this, and find the connection again with it typed in “{field}”."
}

test "Share warns of someone's mask, on a profile and at either end of a connection" {
  set_time_limit(2m)
  tab = sample_at(8)
  tab.click("Cast so far")
  tab.click(css(".entry", showing: "The Heron"))
  warning = lands_on("Isolde Thorne", "The Heron")
  expect warnings(tab) == [warning + by_a_search]
  choose(tab, "Find a connection to", "Pip Marlow")
  expect warnings(tab) == [warning + by_a_connection("Search the cast")]
  choose(tab, "Search the cast", "Pip Marlow")
  expect warnings(tab) == []
  choose(tab, "Find a connection to", "Isolde Thorne")
  expect warnings(tab) == [warning + by_a_connection("Find a connection to")]
}

test "doing as it says sends the mask, with no sign of who wears it" {
  set_time_limit(2m)
  sender = sample_at(8)
  for name in ["Isolde Thorne", "The Heron"] { choose(sender, "Search the cast", name) }
  expect warnings(sender) == [lands_on("The Heron", "Isolde Thorne") + by_a_search]

  friend = open_tab("/", browser: "friend")
  watch(friend, 3)
  friend.visit(link_from(sender, ticking: "Open on Isolde Thorne"))
  expect becomes_true(5s, () => profile_names(friend) == ["The Heron"])
  expect friend.address() == "/?who=The%20Heron" and friend.count(css(".token.mask")) == 0
}

test "the warning goes by what's believed at the episode shown" {
  set_time_limit(2m)
  (watched, shown) = each((5, 5), (8, 5), (6, 6), (8, 6))
  tab = open_guide(saltlight, watched, "sender")
  tab.set_reduced_motion(true)
  tab.type("Look back at an episode", "{shown}")
  choose(tab, "Search the cast", "Isolde Thorne")
  expect warnings(tab) == []
  choose(tab, "Search the cast", "Felix Dray")
  expect warnings(tab)
    == if shown == 5 { [lands_on("Felix Dray", "The Heron") + by_a_search] } else { [] }
}

fn escaped(name: Str) -> Text { name.replace("&", "%26").replace("#", "%23") }

// The names in each warning: the one that a friend lands on, and then the rest from A to Z.
fn names_warned_of(tab: BrowserTab) -> List<List<Text>> {
  tab.click("Share")
  List.filled_by(tab.count(css("dialog .warning")), i => {
    names = tab.texts(css("dialog :nth-child({i + 1} of .warning) b"))
    [names[0]] + names[1..].sorted()
  })
}

test "whichever names are picked, Share gives all the others that the model knows them by" {
  set_time_limit(4m)
  (seed, episode) = each((4, 2), (8, 3), (10, 3), (29, 4))
  guide = Story.drawn(u64(seed)).guide()
  (tab, model) = (open_guide(guide, episode_count, "sender"), Model(guide, episode))
  names = model.met.map(it => it.name)
  expect model.people().size < names.size
  for i, who in names {
    picks: List<List<Text>> = [[who], [who, names[(i + 1) % names.size]]]
    for ends in picks {
      tab.visit("/?who={ends.map(name => escaped(name)).join("&to=")}")
      tab.type("Look back at an episode", "{episode}")
      expected = ends.map(name => [name] + model.aliases(name).filter(other => other != name))
      expect names_warned_of(tab) == expected.filter(it => it.size > 1)
    }
  }
}

test "someone who has two masks is warned of with both" {
  set_time_limit(2m)
  cast = ["Ann", "Owl", "Fox"].map(name => Character { name, debut: 1 })
  guide = Guide("Masks", [""], cast, [disguise(1, "Owl", "Ann"), disguise(1, "Fox", "Ann")])
  tab = open_guide(guide, 1, "sender")
  choose(tab, "Search the cast", "Ann")
  expect warnings(tab) == [
    "With this ticked, a friend will land on Ann, who is also Fox and Owl. "
      + "If they asked about one of those, that gives away the secret. "
      + "To send that name instead, close this, type it in “Search the cast”, and share again.",
  ]
}
