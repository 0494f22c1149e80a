import json
import random
import test_tabs { BrowserTab, css, open_blank_tab, open_tab }
import ../helpers {
  open_editor, open_guide, owl_guide, remove_character, saved_guide, saved_shelf, store_shelf,
  watch,
}
import ../rules/entries { disguise }
import ../rules/guide { Guide }
import ../rules/shelf { Shelf }
import ./steps { editor_after }

with test_tabs

fn reopen_editor(tab: BrowserTab) {
  tab.click("Done")
  expect not tab.is_visible("Undo") and not tab.is_visible("Redo")
  open_editor(tab)
}

test "Undo and Redo outlast Done, and the editor still warns" {
  guide = owl_guide([disguise(4, "Owl", "Ann"), disguise(4, "Owl", "Bo")])
  tab = open_guide(guide, 3, "tab")
  open_editor(tab)
  remove_character(tab, "Ann")
  without_ann = saved_guide(tab)
  tab.click("Done")
  tab.click("Edit")
  tab.click("Show me everything")
  expect tab.is_enabled("Undo")
  tab.click("Undo")
  expect saved_guide(tab) == guide
  reopen_editor(tab)
  tab.click("Redo")
  expect saved_guide(tab) == without_ann and without_ann != guide
}

test "they don't outlast another tab's change" {
  tab = open_guide(owl_guide([]), 6, "tab")
  open_editor(tab)
  remove_character(tab, "Ann")
  tab.click("Done")
  other = open_tab("/")
  open_editor(other)
  other.click("Add a character")
  other.type("Name", "Di")
  other.click("Save")
  open_editor(tab)
  expect tab.is_disabled("Undo") and tab.is_visible("Edit Di")
}

// What can happen between Done and Edit.
type Interlude =
  | nothing
  | bookmark_moved
  | same_guide_picked
  | other_guide_changed
  | other_guide_opened
  | reloaded
  | changed_outside
  | changed_and_changed_back

fn Interlude.keeps_history(self) -> Bool {
  self is :nothing | :bookmark_moved | :same_guide_picked | :other_guide_changed
}

// Gives the last episode of a book this title, as another tab would.
fn retitle(tab: BrowserTab, id: Int, title: Str) {
  var shelf = saved_shelf(tab)
  _ = shelf.change(id, :name_episode(6, title))
  store_shelf(tab, shelf)
}

fn pick_guide(tab: BrowserTab, place: Int) {
  tab.click("Guides")
  tab.click(css("[role=menuitemradio]:nth-child({place})"))
}

fn Interlude.happen(self, tab: BrowserTab, turn: Int) {
  match self {
    :nothing => {}
    :bookmark_moved => watch(tab, turn % 7)
    :same_guide_picked => pick_guide(tab, 1)
    :other_guide_changed => retitle(tab, 2, "Theirs {turn}")
    :other_guide_opened => for place in [2, 1] { pick_guide(tab, place) }
    :reloaded => tab.reload()
    :changed_outside => retitle(tab, 1, "Theirs {turn}")
    :changed_and_changed_back => for title in ["Theirs", saved_guide(tab).episodes[5]] {
      retitle(tab, 1, title)
    }
  }
}

test "Undo and Redo retrace every edit since the guide was opened or changed from outside" {
  set_time_limit(4m)
  seed = each(0..8)
  var rng = random.new(u64(seed)), shelf = Shelf()
  shelf.restore(1, shelf.books[0].guide, owl_guide([]))
  _ = shelf.receive(owl_guide([]))
  tab = open_blank_tab()
  store_shelf(tab, shelf)
  tab.visit("/")
  open_editor(tab)

  var now = owl_guide([]), past = List<Guide>(), future = List<Guide>()
  for turn in 0..16 {
    if turn % 4 == 3 {
      interlude = Interlude.all[(seed + 3 * (turn / 4)) % Interlude.all.size]
      tab.click("Done")
      interlude.happen(tab, turn)
      open_editor(tab)
      if not interlude.keeps_history() { (now, past, future) = (saved_guide(tab), [], []) }
    } else if not future.is_empty() and rng.below(2) == 0 {
      tab.click("Redo")
      past.push(now)
      now = future.pop() else panic("it isn't empty")
    } else if not past.is_empty() and rng.below(2) == 0 {
      tab.click("Undo")
      future.push(now)
      now = past.pop() else panic("it isn't empty")
    } else {
      tab.click("Episodes")
      tab.type("Episode 1", "Mine {turn}")
      tab.press("enter")
      past.push(now)
      (now, future) = (now.changed(:name_episode(1, "Mine {turn}")), [])
    }

    expect saved_guide(tab) == now
    expect tab.is_disabled("Undo") == past.is_empty()
      and tab.is_disabled("Redo") == future.is_empty()
  }
}

test "Undo goes back 100 steps" {
  set_time_limit(4m)
  tab = editor_after(["Add a character"], guide: Guide.blank("Crowd", 1))
  for number in 1..=105 {
    tab.type("Name", "Extra {number}")
    tab.click("Save and add another")
  }

  tab.click("Cancel")
  for _ in 0..100 {
    expect tab.is_enabled("Undo")
    tab.click("Undo")
  }

  expect tab.is_disabled("Undo") and saved_guide(tab).characters.size == 5
}
