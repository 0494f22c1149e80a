import test_tabs { BrowserTab, css }
import ../helpers { open_editor, open_guide, owl_guide, saved_guide }
import ../rules/entries { Character }
import ../rules/stories { Story, episode_count }
import ./steps { Place, editor_after, text_fields }

with test_tabs

fn rows(tab: BrowserTab) -> List<Text> { tab.texts(css("tbody tr")) }

fn press_twice(tab: BrowserTab, target: Str, is_by_keys: Bool) {
  if is_by_keys {
    tab.press_in(target, "enter")
    tab.press("enter")
  } else {
    tab.double_click(target)
  }
}

test "in any table, two quick presses on a row's Remove take that row and no other" {
  set_time_limit(2m)
  tab = open_guide(Story.drawn(3).guide(), episode_count, "author")
  open_editor(tab)
  for section in ["Characters", "Relationships", "Disguises", "Notes", "Deaths"] {
    tab.click(section)
    before = rows(tab)
    expect before.size > 1
    for i in 0..before.size {
      remove = css("tbody tr:nth-child({i + 1}) [aria-label^=Remove]")
      for is_by_keys in [false, true] {
        press_twice(tab, remove, is_by_keys)
        if section == "Characters" {
          // Everyone here has entries, and a second press isn't a yes.
          expect rows(tab) == before
          if not tab.is_visible("Remove") { tab.click(remove) }
          press_twice(tab, "Remove", is_by_keys)
        }

        expect rows(tab) == before[..i] + before[i + 1..]
        tab.click("Undo")
      }
    }
  }
}

test "nor do they take two characters who have no entries" {
  tab = open_guide(owl_guide([], others: ["Di", "Ed"]), 6, "author")
  open_editor(tab)
  press_twice(tab, "Remove Di", each(false, true))
  expect saved_guide(tab) == owl_guide([], others: ["Ed"])
}

test "Remove asks just when other entries would go too, and counts them" {
  set_time_limit(2m)
  guide =
    Story.drawn(u64(each(0..4))).guide().changed(:add_character(Character { name: "Di", debut: 1 }))
  tab = open_guide(guide, episode_count, "author")
  open_editor(tab)
  for character in guide.characters {
    name = character.name
    count = guide.facts.count(it => name == it.statement.subject() or name == it.statement.object())
    tab.click("Remove {name}")
    expect tab.is_visible("Remove {name}?") == (count > 0)
    if count > 0 {
      expect tab.is_visible("{count.with_noun("entry", "entries")} about them will go too.")
      expect saved_guide(tab) == guide
      tab.click("Remove")
    }

    expect saved_guide(tab).characters == guide.characters.filter(it => it != character)
    expect saved_guide(tab).facts.size == guide.facts.size - count
    tab.click("Undo")
  }
}

test "the browser asks before a reload just when something has been typed, in any field" {
  set_time_limit(4m)
  clicks = each(Place.all).clicks
  tab = editor_after(clicks)
  labels = text_fields(tab)
  expect labels.size > 1
  tab.reload()
  expect tab.browser_messages() == []
  for i, label in labels {
    open_editor(tab)
    for target in clicks { tab.click(target) }
    tab.type(label, "7")
    tab.reload()
    expect tab.browser_messages() == List.filled(i + 1, "Leave site?")
  }
}

test "it doesn't ask once what was typed has been saved or given up" {
  (place, label, ending): (Place, Str, Str) = each(
    (:new_character, "Name", "Save"),
    (:new_character, "Name", "Save and add another"),
    (:new_character, "Name", "Cancel"),
    (:episode_titles, "Episode 3", "Done"),
    (:episode_titles, "Episode 3", "Change title or length"),
  )
  tab = editor_after(place.clicks)
  tab.type(label, "Dawn")
  tab.click(ending)
  tab.reload()
  expect tab.browser_messages() == []
}
