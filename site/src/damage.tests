import json
import test_tabs { BrowserTab, css, open_blank_tab, open_tab }
import ./helpers {
  guides_listed, heading, saved_text, shelf_key, start_guide, store_guide, store_text, watch,
}
import ./rules/entries { Character }
import ./rules/guide { Guide }
import ./rules/sample { saltlight }

with test_tabs

fn record(id: Int, title: Str, watched: Size) -> Text {
  guide = Guide(title, List.filled(6, ""), [Character { name: "Hero of {title}", debut: 1 }])
  json.fill(`{"id":?,"guide":?,"watched":?}`, id, guide, watched)
}

fn save_of(records: [Text]) -> Text {
  `{"books":[` + records.join(",") + `],"last_opened":1,"next_id":9}`
}

fn good() -> Text { record(1, "Good", 3) }

fn bad() -> Text { record(2, "Bad", 5).replace(`"debut":1`, `"debut":0`) }

fn open_on(save: Str) -> BrowserTab {
  tab = open_blank_tab()
  store_text(tab, save)
  tab.visit("/")
  tab
}

fn has_notice(tab: BrowserTab) -> Bool { tab.count(css(".unreadable")) == 1 }

fn file_from_notice(tab: BrowserTab) -> Text {
  tab.click("Save it as a file")
  (tab.downloads().last() else panic("a file was saved")).body.utf8_lossy()
}

fn discard(tab: BrowserTab) {
  tab.click("Discard it")
  tab.click("Discard")
}

test "a good guide opens beside a damaged one, which is kept until it's discarded" {
  tab = open_on(save_of([good(), bad()]))
  expect heading(tab) == ["Good", "Episode 3 of 6"] and has_notice(tab)
  expect not tab.has_text(css("body"), "Bad")
  watch(tab, 4)
  tab.reload()
  expect heading(tab) == ["Good", "Episode 4 of 6"] and has_notice(tab)
  expect file_from_notice(tab) == bad()

  tab.click("Discard it")
  tab.click("Cancel")
  expect has_notice(tab)
  discard(tab)
  expect not has_notice(tab)
  tab.reload()
  expect heading(tab) == ["Good", "Episode 4 of 6"] and not has_notice(tab)
  expect tab.stored_keys(:local) == [shelf_key]
}

test "a save that's damaged twice is kept both times" {
  tab = open_on(`{"books":[1`)
  expect heading(tab) == ["Saltlight", "Episode 1 of 10"] and has_notice(tab)
  watch(tab, 2)
  expect has_notice(tab)
  store_text(tab, `{"books":[2`)
  tab.reload()
  watch(tab, 3)
  expect file_from_notice(tab).lines() == [`{"books":[1`, `{"books":[2`]
}

// Some of these break a guide's rules, and some break the JSON of the whole save.
const damages: List<(Text, Text)> = [
  (`"debut":1`, `"debut":0`),
  (`"debut":1`, `"debut":7`),
  (`"facts":[]`, `"facts":[7]`),
  (`"title":`, `"tile":`),
  (`"episodes":[`, `"episodes":`),
  (`"name":"`, `"name":`),
  (`"facts":[]}`, `"fa`),
]

test "whichever guides are damaged, and however, the others open and nothing is lost" {
  set_time_limit(4m)
  (which, first_damage) = (each(1..8), each(0, 3))
  var records = List<Text>(), damaged = List<Text>(), spines = List<Text>()
  for i, title in ["Ash", "Birch", "Cedar"] {
    whole = record(i + 1, title, i + 2)
    if (which >> i) & 1 == 0 {
      records.push(whole)
      spines.push("{title} {i + 2} of 6 watched")
    } else {
      (before, after) = damages[(first_damage + which + i) % damages.size]
      records.push(whole.replace(before, after))
      damaged.push(whole.replace(before, after))
    }
  }

  if spines.is_empty() { spines.push("Saltlight 1 of 10 watched") }
  tab = open_on(save_of(records))
  expect guides_listed(tab) == spines and damaged.all(it => file_from_notice(tab).contains(it))
  start_guide(tab, "Moon Court", 3)
  tab.reload()
  spines.push("Moon Court 0 of 3 watched")
  expect guides_listed(tab) == spines and damaged.all(it => file_from_notice(tab).contains(it))
  discard(tab)
  tab.reload()
  expect guides_listed(tab) == spines and not has_notice(tab)
}

test "with no room to put damage aside, the save isn't overwritten and the page says so" {
  save = each(save_of([good(), bad()]), `{"books":[1`)
  tab = open_blank_tab()
  store_text(tab, save)
  tab.set_storage_full(true)
  tab.visit("/")
  watch(tab, 4)
  expect tab.count(css(".unsaved")) == 1 and has_notice(tab)
  expect saved_text(tab) == save
  kept = file_from_notice(tab)

  tab.set_storage_full(false)
  watch(tab, 5)
  expect tab.count(css(".unsaved")) == 0
  tab.reload()
  expect heading(tab)[1].starts_with("Episode 5 ") and file_from_notice(tab) == kept
}

// A browser has room for about 5 MB, so the good guide would fit, and a second copy of this won't.
test "nor is it if there's room for everything else, and a discard then saves the change" {
  set_time_limit(2m)
  save = save_of([good(), bad().replace("Hero", "x".repeat(3_000_000))])
  tab = open_on(save)
  watch(tab, 4)
  expect tab.count(css(".unsaved")) == 1 and saved_text(tab) == save
  discard(tab)
  expect tab.count(css(".unsaved")) == 0
  tab.reload()
  expect heading(tab) == ["Good", "Episode 4 of 6"] and not has_notice(tab)
}

test "damage is kept once, however many tabs see it, and a discard reaches them all" {
  one = open_on(save_of([good(), bad()]))
  other = open_tab("/")
  if each(true, false) { watch(other, 4) }
  expect file_from_notice(one) == bad() and file_from_notice(other) == bad()
  discard(one)
  expect not has_notice(other) and heading(other) == heading(one)
  watch(other, 5)
  one.reload()
  expect not has_notice(one) and heading(one) == ["Good", "Episode 5 of 6"]
}

test "a tab that was frozen while the save was damaged doesn't overwrite the damage" {
  tab = open_on(save_of([good()]))
  expect not has_notice(tab)
  store_text(tab, save_of([good(), bad()]), is_heard: false)
  watch(tab, 4)
  tab.reload()
  expect heading(tab) == ["Good", "Episode 4 of 6"] and file_from_notice(tab) == bad()
}

test "a discard doesn't erase damage that came after its question" {
  tab = open_on(`{"books":[1`)
  tab.click("Discard it")
  store_text(tab, `{"books":[2`, is_heard: each(true, false))
  tab.click("Discard")
  tab.reload()
  expect file_from_notice(tab) == `{"books":[2`
}

test "damage that has been seen outlasts more, with no save between" {
  tab = open_on(`{"books":[1`)
  store_text(tab, `{"books":[2`)
  tab.reload()
  expect file_from_notice(tab).lines() == [`{"books":[1`, `{"books":[2`]
}

// An earlier version of the page left things like this, once the sample's bookmark had been moved.
fn open_on_left_over(text: Str, is_full: Bool = false) -> BrowserTab {
  tab = open_blank_tab()
  store_guide(tab, saltlight, 2)
  tab.store(:local, "{shelf_key}.unread", text)
  tab.set_storage_full(is_full)
  tab.visit("/")
  tab
}

test "a good guide comes back from a save that the page had given up on, and only once" {
  sample = json.fill(`{"id":3,"guide":?,"watched":9}`, saltlight)
  tab = open_on_left_over(save_of([good(), bad(), sample]))
  expect guides_listed(tab) == ["Saltlight 2 of 10 watched", "Good 3 of 6 watched"]
  expect file_from_notice(tab) == bad()
  tab.click("Guides")
  tab.click(css(".spine small", text: "3 of 6 watched"))
  tab.reload()
  expect heading(tab) == ["Good", "Episode 3 of 6"] and guides_listed(tab).size == 2

  for button in ["Guides", "Remove this guide", "Remove"] { tab.click(button) }
  tab.reload()
  expect guides_listed(tab) == ["Saltlight 2 of 10 watched"] and file_from_notice(tab) == bad()
}

test "to discard what's damaged there keeps the good guide, even if there's no room to save it" {
  tab = open_on_left_over(save_of([good(), bad()]), is_full: each(false, true))
  discard(tab)
  tab.reload()
  expect guides_listed(tab) == ["Saltlight 2 of 10 watched", "Good 3 of 6 watched"]
}
