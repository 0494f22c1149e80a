// Links that open on someone, from the sender's box to where the friend lands.
import json
import test_tabs { BrowserTab, becomes_true, css, open_tab, wait }
import ../helpers {
  attributes, choose, guides_listed, open_editor, open_guide, owl_guide, profile_names,
  saved_guides, saved_shelf, sentences, store_guide, store_shelf, watch,
}
import ../rules/entries { Character, disguise, relationship }
import ../rules/guide { Guide }
import ./steps { damaged_link, drop_in, link_from }
import ../twins { look }

with test_tabs

fn family(bo: Str = "Bo") -> Guide {
  names: List<Text> = ["Ann", bo, "Cy"]
  Guide("Family", List.filled(6, ""), names.map(name => Character { name, debut: 1 }), [
    relationship(1, :family, "Ann", "is the mother of", bo),
    relationship(1, :other, bo, "owes", "Cy"),
  ])
}

fn sender_on(name: Str, guide: Guide = family()) -> BrowserTab {
  tab = open_guide(guide, 4, "sender")
  choose(tab, "Search the cast", name)
  tab
}

fn link_to_bo() -> Text { link_from(sender_on("Bo"), ticking: "Open on Bo") }

// A friend to whom the link's guide is new, before he has set his bookmark.
fn newcomer(link: Str, browser: Str = "friend") -> BrowserTab {
  tab = open_tab(link, browser: browser)
  expect becomes_true(5s, () => tab.is_visible("No spoilers here"))
  tab
}

fn is_on(tab: BrowserTab, name: Str) -> Bool { tab.texts(css(".profile h2")) == [name] }

fn is_on_the_news(tab: BrowserTab) -> Bool {
  tab.is_visible("Cast so far") and not tab.address().contains("who")
}

test "a link is the page's whole address without its query, ticked or not" {
  set_time_limit(2m)
  (path, box) = (each("/", "/index.html"), each(none, some("Open on Bo")))
  sender = open_guide(family(), 4, "sender")
  sender.visit("{path}?who=Bo#top")
  link = link_from(sender, ticking: box)
  expect (sender.copied() else "").starts_with("https://page.test{path}#guide=")
  friend = newcomer(link)
  expect saved_guides(friend)[1] == family() and friend.count(css(".token")) == 0
}

test "a friend lands on the profile once he has set his bookmark, whatever the name" {
  set_time_limit(2m)
  bo = each("Bo", "Zoë & Co #2?", "B+1=2 %41. &to=Cy")
  friend = newcomer(link_from(sender_on(bo, family(bo)), ticking: "Open on {bo}"))
  watch(friend, 4)
  expect is_on(friend, bo) and saved_guides(friend)[1] == family(bo)
  expect sentences(friend, "Relationships") == ["Ann is the mother of {bo}", "{bo} owes Cy"]
  expect attributes(friend, ".token[aria-pressed=true]", "aria-label") == [bo]
  friend.back()
  expect is_on_the_news(friend)
}

test "a link takes him there once for each time that he opens it" {
  set_time_limit(2m)
  link = link_to_bo()
  friend = newcomer(link)
  watch(friend, 4)
  friend.click("Everyone")
  expect is_on_the_news(friend)
  watch(friend, 5)
  expect is_on_the_news(friend)
  friend.reload()
  wait(1s)
  expect is_on_the_news(friend)

  friend.visit(link)
  expect becomes_true(5s, () => is_on(friend, "Bo"))
  expect guides_listed(friend) == ["Saltlight 1 of 10 watched", "Family 5 of 6 watched"]
}

test "a friend who has the guide goes straight to a connection, from another guide's profile" {
  set_time_limit(2m)
  sender = sender_on("Ann")
  choose(sender, "Find a connection to", "Cy")
  friend = newcomer(link_from(sender))
  watch(friend, 4)
  friend.click("Guides")
  friend.click(css(".spine", showing: "Saltlight"))
  choose(friend, "Search the cast", "Wren Ashby")
  friend.visit(
    each("/", "/?who=Wren%20Ashby") + link_from(sender, ticking: "Open on Ann and Cy")[1..]
  )
  expect becomes_true(5s, () => friend.is_visible("They’re 2 steps apart, as of episode 4."))
  expect friend.texts(css(".connection h2")) == ["Ann and Cy"] and friend.count(css("dialog")) == 0
}

test "a friend with an older copy lands in the new one, whether or not he keeps both" {
  set_time_limit(2m)
  friend = open_guide(
    Guide("Family", family().episodes, family().characters, family().facts[..1]),
    4,
    "friend",
  )
  friend.visit(link_to_bo())
  expect becomes_true(5s, () => friend.is_visible("Keep both"))
  expect not friend.address().contains("who")
  keeps_both = each(true, false)
  friend.click(if keeps_both { "Keep both" } else { "Replace mine" })
  if keeps_both { watch(friend, 4) }
  expect is_on(friend, "Bo")
  expect sentences(friend, "Relationships") == ["Ann is the mother of Bo", "Bo owes Cy"]
  if not keeps_both { return }

  friend.click("Guides")
  friend.click(css("[aria-checked=false] .spine"))
  expect is_on_the_news(friend) and friend.texts(css(".counts dd"))[1] == "1"
}

test "the box starts unticked each time, and changes neither the plain link nor the file" {
  set_time_limit(2m)
  plain = link_from(open_guide(family(), 4, "plain"))
  sender = sender_on("Bo")
  expect link_from(sender, ticking: "Open on Bo") != plain and link_from(sender) == plain

  for button in ["Share", "Save as a file", "Open on Bo", "Save as a file"] { sender.click(button) }
  expect sender.downloads().size == 2 and sender.downloads()[0] == sender.downloads()[1]
  sender.click("Copy a link")
  expect becomes_true(5s, () => sender.is_visible("Copied."))
  sender.click("Open on Bo")
  expect not sender.is_visible("Copied.")
  sender.click("Copy a link")
  expect becomes_true(5s, () => (sender.copied() else "").ends_with(plain))

  friend = newcomer(plain)
  watch(friend, 4)
  expect is_on_the_news(friend)
}

fn boxes(tab: BrowserTab) -> List<Text> {
  tab.click("Share")
  labels = tab.texts(css("dialog label:has([type=checkbox])"))
  tab.click("Close")
  labels
}

test "there's a box only for a profile or a connection that's showing" {
  set_time_limit(2m)
  tab = open_guide(family(), 4, "sender")
  expect boxes(tab).is_empty()
  tab.visit("/?who=Nobody&to=Bo")
  expect boxes(tab).is_empty()
  tab.visit("/?who=Bo&to=Nobody")
  expect boxes(tab) == ["Open on Bo"]
  open_editor(tab)
  expect boxes(tab).is_empty()
}

test "a ticked link that's cut short anywhere, or damaged in its pick, is refused" {
  set_time_limit(3m)
  bo = "Zoë & Co #2?"
  link = link_from(sender_on(bo, family(bo)), ticking: "Open on {bo}")
  dot = link.find('.') else panic("a ticked link has two parts")
  cuts = [link.size / 2, 20, dot, dot + 1, link.size - 1].map(size => Text(link[..size]))
  friend = open_tab("/", browser: "friend")
  for damaged in cuts + [link[..20] + link[24..]] {
    friend.reload()
    expect not friend.is_visible(damaged_link)
    friend.visit(damaged)
    expect becomes_true(5s, () => friend.is_visible(damaged_link))
    expect guides_listed(friend) == ["Saltlight 1 of 10 watched"] and is_on_the_news(friend)
  }
}

fn with_latecomer() -> Guide {
  family().changed(:add_character(Character { name: "Delphine", debut: 3 }))
}

test "until he has met someone, a link to them is just like a plain one" {
  set_time_limit(3m)
  (who, to) = each(("Delphine", ""), ("Ann", "Delphine"), ("Delphine", "Ann"))
  sender = sender_on(who, with_latecomer())
  if to != "" { choose(sender, "Find a connection to", to) }
  heading = sender.texts(css(".panel h2"))
  link = link_from(sender, ticking: "Open on {heading[0]}")
  expect not link.contains("Delphine")

  (friend, plain) = (newcomer(link), newcomer(link_from(sender), "plain"))
  expect look(friend) == look(plain)
  for tab in [friend, plain] { watch(tab, 2) }
  expect look(friend) == look(plain)
  watch(friend, 3)
  expect friend.texts(css(".panel h2")) == heading
}

test "a link to a mask doesn't lead to its wearer before the reveal, nor the other way round" {
  set_time_limit(2m)
  picked = each("Owl", "Ann")
  sender = sender_on(picked, owl_guide([disguise(3, "Owl", "Ann")]))
  sender.click("Share")
  expect sender.has_text(css("dialog"), "a friend will land on {picked},")
  sender.click("Close")
  link = link_from(sender, ticking: "Open on Ann")

  for (episode, names) in [(2, picked), (3, "Ann, Also Owl")] {
    friend = newcomer(link, "at {episode}")
    watch(friend, episode)
    expect profile_names(friend).join(", ") == names
    expect friend.address() == "/?who={picked}"
  }
}

test "nor does it when the mask's name is part of its wearer's" {
  set_time_limit(2m)
  (typed, picked) = each(("Anna", "Anna"), ("Joanna", "Joanna Reed"))
  names: List<Text> = ["Joanna Reed", "Anna", "Bo"]
  cast = names.map(name => Character { name, debut: 1 })
  guide = Guide("Anna", List.filled(6, ""), cast, [disguise(4, "Anna", "Joanna Reed")])
  sender = open_guide(guide, 5, "sender")
  choose(sender, "Search the cast", typed)
  friend = newcomer(link_from(sender, ticking: "Open on Joanna Reed"))
  watch(friend, 2)
  expect profile_names(friend) == [picked]
}

test "a link that's still waiting is forgotten when he goes his own way" {
  set_time_limit(3m)
  guide = with_latecomer()
  sender = sender_on("Delphine", guide)
  friend = newcomer(link_from(sender, ticking: "Open on Delphine"))
  match each("guide", "link", "file", "pick") {
    "guide" => for title in ["Saltlight", "Family"] {
      friend.click("Guides")
      friend.click(css(".spine", showing: title))
    }
    "link" => friend.visit(link_from(sender))
    "file" => drop_in(friend, json.encode(guide))
    else => {
      watch(friend, 1)
      choose(friend, "Search the cast", "Ann")
      friend.click("Everyone")
    }
  }

  wait(1s)
  watch(friend, 4)
  expect is_on_the_news(friend) and friend.count(css(".token")) == 4
}

test "it doesn't steer in a guide that another tab leaves in its place" {
  set_time_limit(2m)
  friend = open_guide(owl_guide([]), 4, "friend")
  friend.visit(link_to_bo())
  expect becomes_true(5s, () => friend.is_visible("No spoilers here"))
  if each(true, false) {
    store_guide(friend, owl_guide([]), 4)
  } else {
    var shelf = saved_shelf(friend)
    shelf.restore(2, family(), with_latecomer())
    shelf.set_watched(2, 4)
    store_shelf(friend, shelf)
  }

  expect becomes_true(5s, () => friend.count(css(".token")) == 4)
  wait(1s)
  expect is_on_the_news(friend)
}

test "it steers only the tab that opened it, even if the bookmark is set in another" {
  set_time_limit(2m)
  friend = newcomer(link_to_bo())
  other = open_tab("/", browser: "friend")
  watch(other, 4)
  expect becomes_true(5s, () => is_on(friend, "Bo"))
  expect is_on_the_news(other)
}

test "Back at the question keeps both, and the profile that it goes back to doesn't stop him landing" {
  set_time_limit(2m)
  friend = open_guide(with_latecomer(), 4, "friend")
  choose(friend, "Search the cast", "Ann")
  friend.visit("/?who=Ann" + link_to_bo()[1..])
  expect becomes_true(5s, () => friend.is_visible("Keep both"))
  friend.back()
  expect becomes_true(5s, () => friend.is_visible("No spoilers here"))
  watch(friend, 4)
  expect is_on(friend, "Bo")
}

test "a long name in the box fits a phone" {
  set_time_limit(2m)
  name = "Rumpelstiltskin".repeat(5)
  tab = sender_on(name, family(name))
  tab.resize(360, 740)
  tab.click("Share")
  expect tab.is_visible("Open on {name}") and not tab.overflows_horizontally(css("dialog"))
}
