// Each new puzzle has a draw of its own, whatever its editor does with tabs and drafts.
import test_tabs { BrowserTab, css }
import server/scenarios { TestClient, wait }
import /share/matching { Matching }
import ../desk { editor, march }
import ../main { play }
import ./setting { previewed_clues }

with scenarios, test_tabs

const regatta = "The Harbor Regatta"

data Draw { clues: List<Text>, answer: Matching }

fn saved_draw(ed: TestClient, day: Int) -> Draw {
  preview = ed.send(Server.desk.preview(ed.send(Server.desk.recipe_for(march(day)))))
  Draw { clues: preview.clues, answer: preview.answer }
}

// Saves the tab's puzzle for that day, and fails unless it gets the clues that were previewed.
fn schedule(ed: TestClient, tab: BrowserTab, day: Int) -> Draw {
  tab.type("Date", "{march(day)}")
  clues = previewed_clues(tab)
  if day == 1 {
    tab.click("Publish now")
    tab.click("Publish")
  } else {
    tab.click("Schedule")
  }

  expect tab.address() == "/desk"
  draw = saved_draw(ed, day)
  expect draw.clues == clues
  draw
}

fn continue_in_new_tab(ed: TestClient) -> BrowserTab {
  tab = ed.open_tab("/desk/new")
  tab.click("Continue here")
  tab
}

test "a tab whose puzzle was published from another draws the next one afresh" {
  play(() => {
    (todays_theme, next_theme) = each((regatta, regatta), ("Maple Street", "The Morning Rush"))
    ed = editor("ed")
    first = ed.open_tab("/desk/new")
    first.click(todays_theme)
    clues = previewed_clues(first)
    today = schedule(ed, continue_in_new_tab(ed), 1)
    expect today.clues == clues
    expect ed.open_tab("/puzzles/2027-03-01").texts(css(".clue")) == clues

    first.click(next_theme)
    tomorrow = schedule(ed, first, 2)
    expect tomorrow.clues != today.clues and tomorrow.answer != today.answer
  })
}

test "two unsaved puzzles have a draw each, which rewording and moving keep" {
  play(() => {
    ed = editor("ed")
    first = ed.open_tab("/desk/new")
    first.click(regatta)
    wait(1s)
    second = continue_in_new_tab(ed)
    wait(1s)
    first.click(regatta)
    (sooner, later) = (schedule(ed, first, 2), schedule(ed, second, 3))
    expect sooner.clues != later.clues and sooner.answer != later.answer

    second.click("Revise Mar 3")
    second.type("Title", "The Regatta Again")
    second.type("Date", "2027-03-04")
    second.click("Save")
    expect saved_draw(ed, 4) == later
  })
}
