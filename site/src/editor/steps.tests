// The steps that the tests of the editor have in common.
import test_tabs { BrowserTab, css, open_tab }
import ../helpers { open_editor, open_guide }
import ../rules/guide { Guide }

// The editor after these clicks. It has `guide` with every episode watched, or else the sample as a
// first visit has it.
pub fn editor_after(clicks: [Text], guide: Guide? = none) -> BrowserTab {
  tab = if guide is some(it) { open_guide(it, it.episodes.size, "author") } else { open_tab("/") }
  open_editor(tab)
  for target in clicks { tab.click(target) }
  tab
}

// Everywhere that an author can type, and the clicks that lead there in the sample's editor. Each
// is a form, apart from the episodes' titles.
pub table Place    | clicks: List<Text> {
  new_character    | ["Add a character"]
  character        | ["Edit Pip Marlow"]
  new_relationship | ["Relationships", "Add a relationship"]
  relationship     | ["Relationships", "Edit Captain Rook is hunting The Heron"]
  new_disguise     | ["Disguises", "Add a disguise"]
  false_disguise   | ["Disguises", "Edit The Heron is really Felix Dray"]
  new_note         | ["Notes", "Add a note"]
  new_death        | ["Deaths", "Add a death"]
  episode_titles   | ["Episodes"]
  serial           | ["Episodes", "Change title or length"]
  new_guide        | ["Guides", "Start my own guide"]
}

// The labels of the fields that take text, in the open form or else among the episodes' titles.
pub fn text_fields(tab: BrowserTab) -> List<Text> {
  within = if tab.count(css("dialog[open]")) > 0 { "dialog[open]" } else { ".titles" }
  tab.texts(css("{within} label:not(:has(select, [type=checkbox]))"))
}
