// An editor confirms what their ordered lists mean before a puzzle is saved.
import test_tabs { BrowserTab, css }
import server/scenarios { TestClient }
import ../desk { bookings, editor }
import ../main { play }
import ./setting { previewed_clues }

with scenarios, test_tabs

// A new puzzle for tomorrow, whose times run the wrong way for their comparison.
fn backward_party(ed: TestClient) -> BrowserTab {
  tab = ed.open_tab("/desk/new")
  tab.click("Remove list 3")
  for (field, text) in [
    ("Title", "The party"),
    ("Story (optional)", "Who came when?"),
    ("Date", "2027-03-02"),
    ("Name of list 1", "Guests"),
    ("Items of list 1", "Ann, Bo, Cy, Di,"),
    ("Name of list 2", "Times"),
    ("Items of list 2", "nine, ten, eleven, noon,"),
    ("Wording for list 2", "comes at _"),
    ("Comparison for list 2", "comes after"),
  ] {
    tab.type(field, text)
  }

  tab
}

fn meanings(tab: BrowserTab) -> List<Text> { tab.texts(css("dialog .meaning")) }

fn form_as_shown(tab: BrowserTab) -> Text {
  expect not previewed_clues(tab).is_empty()
  tab.screen()
}

test "Schedule says what a comparison means, and going back saves and loses nothing" {
  play(() => {
    ed = editor("ed")
    tab = backward_party(ed)
    before = form_as_shown(tab)
    tab.click("Schedule")
    expect bookings(ed).is_empty()
    expect tab.texts(css("dialog li")) == ["nine", "ten", "eleven", "noon"]
    expect meanings(tab) == ["Whoever comes at nine comes after all the others."]

    if each(true, false) { tab.click("Go back") } else { tab.press("escape") }
    expect form_as_shown(tab) == before and bookings(ed).is_empty()
  })
}
