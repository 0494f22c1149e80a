import test_tabs { BrowserTab, css }
import ../helpers { open_editor, open_guide }
import ../rules/stories { Story, episode_count }

with test_tabs

fn rows(tab: BrowserTab) -> List<Text> { tab.texts(css("tbody tr")) }

test "in any table, two quick presses on a row's Remove take that row and no other" {
  set_time_limit(2m)
  tab = open_guide(Story.drawn(3).guide(), episode_count, "author")
  open_editor(tab)
  for section in ["Characters", "Relationships", "Disguises", "Notes"] {
    tab.click(section)
    before = rows(tab)
    expect before.size > 1
    for i in 0..before.size {
      remove = css("tbody tr:nth-child({i + 1}) [aria-label^=Remove]")
      for is_by_keys in [false, true] {
        if is_by_keys {
          tab.press_in(remove, "enter")
          tab.press("enter")
        } else {
          tab.double_click(remove)
        }

        expect rows(tab) == before[..i] + before[i + 1..]
        tab.click("Undo")
      }
    }
  }
}
