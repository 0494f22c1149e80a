// The steps that the tests of sharing have in common.
import test_tabs { BrowserTab, becomes_true, css }

pub const damaged_link = "That link is damaged, or was cut short. Ask for the file instead."

// Where a page test's site is kept. Each browser after a test's first has a host of its own.
const sites: List<Text> = ["https://page.test", "https://browser-2.page.test"]

// Copies a link, which has to begin with the site, and returns the rest for a tab to open.
// `ticking` is the label of a box to tick first.
pub fn link_from(tab: BrowserTab, ticking: Str? = none) -> Text {
  tab.click("Share")
  if ticking is some(label) {
    expect not tab.is_checked(label)
    tab.click(label)
  }

  expect becomes_true(5s, () => tab.is_enabled("Copy a link"))
  tab.click("Copy a link")
  expect becomes_true(5s, () => tab.is_visible("Copied."))
  tab.click("Close")
  link = tab.copied() else ""
  site = sites.first_where(it => link.starts_with("{it}/")) else panic("the link has no site in it")
  link[site.size..]
}

pub fn drop_in(tab: BrowserTab, contents: [u8]) {
  tab.add_file("guide.json", "application/json", contents)
  tab.click("Guides")
  tab.click("Open a file")
  tab.drop_files(css(".drop-zone"), ["guide.json"])
}
