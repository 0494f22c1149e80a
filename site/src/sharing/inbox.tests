import codec
import gzip
import test_tabs { becomes_true, css, open_tab }
import ../helpers {
  attributes, counts, guides_listed, lines_under, open_editor, open_guide, owl_guide,
  remove_character, sample_at, saved_guides, start_guide, store_shelf, store_text, watch,
}
import ../rules/entries { Character, death, disguise, note }
import ../rules/shelf { Shelf }
import ./steps { damaged_link, drop_in, link_from }

with test_tabs

test "a friend who follows a link starts with everything hidden" {
  set_time_limit(2m)
  author = open_tab("/")
  start_guide(author, "Moon Court", 3)
  author.click("Add a character")
  author.type("Name", "Queen Io")
  author.click("Save")
  link = link_from(author)

  friend = open_tab(link, browser: "friend")
  expect becomes_true(5s, () => friend.is_visible("No spoilers here"))
  expect not friend.address().contains("#") and not friend.has_text(css("body"), "Queen Io")
  watch(friend, 1)
  expect friend.texts(css(".token .name")) == ["Queen Io"]

  friend.visit(link)
  expect becomes_true(5s, () => not friend.address().contains("#"))
  expect guides_listed(friend) == ["Saltlight 1 of 10 watched", "Moon Court 1 of 3 watched"]
}

test "a link that was cut short is refused" {
  set_time_limit(2m)
  link = link_from(open_tab("/"))
  friend = open_tab(link[..link.size - each(1, 40, 41)], browser: "friend")
  expect becomes_true(5s, () => friend.is_visible(damaged_link))
  expect guides_listed(friend) == ["Saltlight 1 of 10 watched"]
}

test "a newer file can replace a friend's copy and keep his bookmark, or sit beside it" {
  set_time_limit(2m)
  author = sample_at(10)
  open_editor(author)
  remove_character(author, "Pip Marlow")
  author.click("Share")
  author.click("Save as a file")
  expect author.downloads()[0].name == "Saltlight.json"

  friend = open_tab("/", browser: "friend")
  watch(friend, 3)
  drop_in(friend, author.downloads()[0].body)
  expect becomes_true(5s, () => friend.is_visible("Keep both"))
  expect friend.has_text(css("dialog"), "keeps your bookmark at episode 3,")
  if each(true, false) {
    friend.click("Replace mine")
    expect guides_listed(friend) == ["Saltlight 3 of 10 watched"]
      and friend.texts(css(".counts dd"))[0] == "11"
  } else {
    friend.click("Keep both")
    expect guides_listed(friend) == ["Saltlight 3 of 10 watched", "Saltlight 0 of 10 watched"]
  }
}

test "a file that isn't a guide is refused" {
  tab = open_tab("/")
  drop_in(tab, `{"title":"Half a guide"}`)
  expect becomes_true(5s, () => tab.is_visible("That file isn’t a guide that this page can read."))
  expect guides_listed(tab) == ["Saltlight 1 of 10 watched"]
}

// A good guide, padded with spaces to just this size.
fn guide_of_size(size: Size) -> Text {
  text = json.encode(Guide.blank("Moon Court", 3))
  " ".repeat(size - text.size) + text
}

test "a file of 5 MB is taken, and one that's a byte larger isn't" {
  set_time_limit(2m)
  tab = open_tab("/")
  drop_in(tab, guide_of_size(5_000_001))
  expect becomes_true(20s, () => tab.is_visible("That file isn’t a guide that this page can read."))
  expect guides_listed(tab) == ["Saltlight 1 of 10 watched"]
  drop_in(tab, guide_of_size(5_000_000))
  expect becomes_true(20s, () => tab.is_visible("No spoilers here"))
}

test "a short link can unpack to 5 MB, and no more, whether or not it opens on someone" {
  set_time_limit(2m)
  size = each(5_000_000, 5_000_001)
  pick = each("", codec.base64_url(gzip.compress(`{"who":"Io"}`)) + ".")
  tab = open_tab("/#guide={pick}{codec.base64_url(gzip.compress(guide_of_size(size)))}")
  is_taken = size == 5_000_000
  expect becomes_true(
    20s,
    () => tab.is_visible(if is_taken { "No spoilers here" } else { damaged_link }),
  )
  expect guides_listed(tab).size == if is_taken { 2 } else { 1 }
}

test "a guide isn't lost if the one that it replaces is removed meanwhile" {
  tab = open_tab("/")
  start_guide(tab, "Moon Court", 2)
  drop_in(tab, json.encode(Guide.blank("Moon Court", 3)))
  expect becomes_true(5s, () => tab.is_visible("Replace mine"))
  other = open_tab("/")
  other.click("Guides")
  other.click("Remove this guide")
  other.click("Remove")
  expect becomes_true(5s, () => tab.texts(css("h1")) == ["Saltlight"])
  tab.click("Replace mine")
  expect guides_listed(tab) == ["Saltlight 1 of 10 watched", "Moon Court 0 of 3 watched"]
}

test "nor if it was removed while this tab was frozen" {
  tab = open_tab("/")
  start_guide(tab, "Moon Court", 2)
  drop_in(tab, json.encode(Guide.blank("Moon Court", 3)))
  expect becomes_true(5s, () => tab.is_visible("Replace mine"))
  store_shelf(tab, Shelf(), is_heard: false)
  tab.click("Replace mine")
  expect saved_guides(tab)[1..] == [Guide.blank("Moon Court", 3)]
}

test "a new version of a friend's guide can't replace my own guide to the same serial" {
  (his, mine) = (Guide.blank("Moon Court", 2), Guide.blank("Moon Court", 30))
  his_next = Guide.blank("Moon Court", 3)
  tab = open_tab("/")
  drop_in(tab, json.encode(his))
  expect becomes_true(5s, () => tab.is_visible("No spoilers here"))
  start_guide(tab, "Moon Court", 30)
  drop_in(tab, json.encode(his_next))
  expect becomes_true(5s, () => tab.is_visible("3 episodes"))
  expect saved_guides(tab)[1..] == [his, mine, his_next]
}

test "a guide that a friend fills in and sends back doesn't spoil its author" {
  tab = open_tab("/")
  start_guide(tab, "Moon Court", 20)
  filled_in =
    Guide.blank("Moon Court", 20).changed(:add_character(Character { name: "Io", debut: 20 }))
  drop_in(tab, json.encode(filled_in))
  expect becomes_true(5s, () => tab.is_visible("Replace mine"))
  tab.click("Replace mine")
  expect tab.count(css(".token")) == 0
  watch(tab, 20)
  expect tab.count(css(".token")) == 1
}

test "deaths and endings travel by a link or a file, and start hidden" {
  set_time_limit(2m)
  masks = [disguise(2, "Owl", "Ann"), disguise(2, "Owl", "Bo")]
  deaths = [death(3, "Ann", "Falls.").ended(5, "Wakes."), death(4, "Owl", "")]
  guide = owl_guide(masks[..] + deaths, others: ["Di"])
  author = open_guide(guide, 6, "author")
  friend = open_tab("/", browser: "friend")
  if each(true, false) {
    friend.visit(link_from(author))
  } else {
    for button in ["Share", "Save as a file"] { author.click(button) }
    drop_in(friend, author.downloads()[0].body)
  }

  expect becomes_true(5s, () => friend.is_visible("No spoilers here"))
  expect saved_guides(friend)[1] == guide
  for (episode, dead) in [(2, ""), (3, "Ann, dead"), (4, "Ann, dead Owl, dead"), (5, "Owl, dead")] {
    watch(friend, episode)
    expect attributes(friend, ".token.dead", "aria-label").join(" ") == dead
  }

  expect lines_under(friend, "No longer")
    == ["Ann was dead", "Falls.", "Wakes.", "From episode 3 until 5"]
}

// The page made these before it had endings or deaths.
const earlier_file = `{"title":"The Owl","episodes":["","","","","",""],"characters":[{"name":"Ann","debut":1,"about":"","emblem":""},{"name":"Bo","debut":1,"about":"","emblem":""},{"name":"Cy","debut":1,"about":"","emblem":""},{"name":"Owl","debut":1,"about":"","emblem":""}],"facts":[{"statement":{"type":"relationship","from":"Ann","phrase":"is the mother of","to":"Bo","bond":"family"},"revealed":1},{"statement":{"type":"relationship","from":"Cy","phrase":"hunts","to":"Owl","bond":"rivalry"},"revealed":1},{"statement":{"type":"disguise","mask":"Owl","wearer":"Ann"},"revealed":2,"correction":{"episode":5,"truth":"A trick."}},{"statement":{"type":"note","name":"Ann","text":"Dies."},"revealed":3}]}`
const earlier_link = "/#guide=H4sIAAAAAAAAA5VSS2-DMAz-K8hnVKmbduG2x32X3aoeApglah7IMe0Q4r_PXhkSh2mtFCGHfP4eiSdgxx6hgg-LxfvFQwnYu5xazFAdQLabdSyhsYZMw0gKmCCaoO3PMcp5i_XAUO1LMHXSSpsw1B6D1nO54l_SXfDX8S74Nch_eAnTSZJrjsyGMWAU2AQ89kpD6A27FLN1vbR2lMIatbdksoJcLljuLiT5UpE6OeP0m7BOsZW6M8H5URwK5RmNR_m5V7-3q_7cwCpqhyi-F6Vr2kWK3Nl4ulWrdflzcEJZQjD5tJJd0BDSEnZD9SATkIiwUYvKtIwLVE9ihwa22lUwuea0g_kv4ZhYRTfTw_ilj_TmMO-2oo_zcf4GGnGouqsCAAA"

test "an earlier version's save, link and file read as they did" {
  set_time_limit(2m)
  tab = open_tab("/")
  way = each("save", "link", "file")
  match way {
    "link" => tab.visit(earlier_link)
    "file" => drop_in(tab, earlier_file)
    else => {
      book = `{"id":1,"guide":` + earlier_file + `,"watched":0}`
      store_text(tab, `{"books":[` + book + `],"last_opened":1,"next_id":2}`)
      tab.reload()
    }
  }

  expect becomes_true(5s, () => tab.is_visible("No spoilers here"))
  watch(tab, 4)
  tab.visit("/")
  expect counts(tab) == "3 2 1" and tab.count(css(".unreadable, .dead")) == 0
  expect saved_guides(tab).last()
    == owl_guide([disguise(2, "Owl", "Ann").proved_false(5, "A trick."), note(3, "Ann", "Dies.")])
}

test "Escape at the question about a guide with the same title keeps both" {
  set_time_limit(2m)
  theirs = Guide.blank("Mine", 6).changed(:add_character(Character { name: "Io", debut: 1 }))
  link = link_from(open_guide(theirs, 6, "sender"))
  tab = open_guide(Guide.blank("Mine", 6), 6, "me")
  tab.visit(link)
  expect becomes_true(5s, () => tab.is_visible("You already have a guide to Mine"))
  tab.press("escape")
  expect guides_listed(tab) == ["Mine 6 of 6 watched", "Mine 0 of 6 watched"]
}
