import sim { always }
import test_tabs { BrowserTab, css, open_tab, wait }
import ../helpers {
  fill, open_editor, remove_character, sample_at, saved_shelf, start_guide, status, store_guide,
  store_shelf, watch,
}
import ../rules/entries { Character }
import ../rules/guide { Serial }
import ../rules/sample { saltlight }

with test_tabs

const closed_notice = "The editor has closed, because of a change in another tab."

fn is_editing(tab: BrowserTab) -> Bool { tab.is_visible("Behind the scenes") }

fn with_a_sequel() -> Guide {
  saltlight
    .changed(:describe(saltlight.serial(), Serial { title: "Saltlight", episode_count: 11 }))
    .changed(:add_character(Character { name: "Aardvark", debut: 11 }))
}

test "the warning comes just when an episode is hidden" {
  episode = each(0, 9, 10)
  tab = sample_at(episode)
  tab.click("Edit")
  expect tab.is_visible("Spoilers ahead") == (episode < 10) and is_editing(tab) == (episode == 10)
}

test "Escape and Back don't accept the warning" {
  tab = open_tab("/")
  tab.click(css(".sentence", text: "Captain Rook is hunting The Heron"))
  tab.click("Edit")
  if each(true, false) { tab.press("escape") } else { tab.back() }
  wait(1s)
  expect not tab.is_visible("Spoilers ahead") and not is_editing(tab)
}

test "an editor that gave no warning closes if another tab brings in later episodes" {
  tab = sample_at(10)
  tab.click("Edit")
  always(
    () => not tab.has_text(css("body"), "Aardvark"),
    () => {
      store_guide(tab, with_a_sequel(), 10)
      wait(1s)
    },
  )

  expect not is_editing(tab) and tab.is_visible(closed_notice)
  watch(tab, 11)
  expect not is_editing(tab) and tab.has_text(css("body"), "Aardvark")
}

test "an editor stays open if its warning was accepted" {
  tab = sample_at(9)
  open_editor(tab)
  store_guide(tab, with_a_sequel(), 9)
  expect is_editing(tab) and tab.has_text(css("body"), "Aardvark")
}

test "an author can add episodes and undo that, but isn't shown what someone else puts in them" {
  tab = sample_at(10)
  tab.click("Edit")
  tab.click("Episodes")
  tab.click("Change title or length")
  tab.type("Number of episodes", "11")
  tab.click("Save")
  tab.click("Undo")
  tab.click("Redo")
  expect is_editing(tab) and tab.value("Episode 11") == ""
  store_guide(tab, with_a_sequel(), 10)
  expect not is_editing(tab)
}

test "a warning about one guide doesn't open another" {
  tab = open_tab("/")
  start_guide(tab, "Moon Court", 3)
  tab.click("Done")
  watch(tab, 1)
  tab.click("Edit")
  other = open_tab("/")
  other.click("Guides")
  other.click("Remove this guide")
  other.click("Remove")
  tab.click("Show me everything")
  expect tab.texts(css("h1")) == ["Saltlight"] and not is_editing(tab)
}

test "Undo and Redo don't erase what another tab saved while this one was frozen" {
  tab = sample_at(10)
  tab.click("Edit")
  remove_character(tab, "Pip Marlow")
  button = each("Undo", "Redo")
  if button == "Redo" { tab.click("Undo") }
  var shelf = saved_shelf(tab)
  _ = shelf.change(1, :add_character(Character { name: "Aardvark", debut: 1 }))
  store_shelf(tab, shelf, is_heard: false)
  tab.click(button)
  expect saved_shelf(tab) == shelf
  expect status(tab) == "The guide was changed in another tab, so it’s been left as it is."
  expect tab.is_visible("Edit Aardvark") and tab.is_disabled("Undo") and tab.is_disabled("Redo")
}

test "an author goes on with a new guide while she previews it in another tab" {
  tab = open_tab("/")
  start_guide(tab, "Moon Court", 20)
  watch(open_tab("/"), 2)
  tab.click("Add a character")
  fill(tab, [("Name", "Queen Io"), ("First seen in episode", "5")])
  tab.click("Save")
  tab.click("Undo")
  tab.click("Redo")
  expect tab.is_visible("Edit Queen Io")
}
