// Filling in and reading an editor's screens.
import test_tabs { BrowserTab, css }
import server/scenarios { wait }
import /share/theme { Theme }

// Types a theme of two lists into a blank form, leaving alone each field that's right already. Each
// key takes time, so a test that runs often can paste the items.
pub fn type_theme(tab: BrowserTab, theme: Theme, pastes_items: Bool = false) {
  tab.click("Remove list 3")
  for (field, text) in [
    ("Title", theme.title),
    ("Story (optional)", theme.story),
    ("Name of list 1", theme.lists[0].name),
    ("Name of list 2", theme.lists[1].name),
    ("Wording for list 2", theme.lists[1].phrase),
    ("Comparison for list 2", theme.lists[1].comparison),
  ] {
    if tab.value(field) != text { tab.type(field, text) }
  }

  for index, list in theme.lists {
    (field, text) = ("Items of list {index + 1}", list.items.join(", ") + ", ")
    if pastes_items { tab.paste(field, text) } else { tab.type(field, text) }
  }
}

pub fn previewed_clues(tab: BrowserTab) -> List<Text> {
  wait(1s)
  tab.texts(css(".preview-clues li"))
}

pub fn unfold_preview(tab: BrowserTab) {
  for title in ["The answer", "One way to solve it"] { tab.click(css("summary", showing: title)) }
}

// What the confirmation before a save says of each ordered list.
pub fn shown_meanings(tab: BrowserTab) -> List<Text> { tab.texts(css("dialog .meaning")) }

pub fn listed_themes(tab: BrowserTab) -> List<Text> { tab.texts(css(".themes td:first-child")) }

pub fn shown_queue(tab: BrowserTab) -> List<Text> { tab.texts(css(".rotation td:first-child")) }
