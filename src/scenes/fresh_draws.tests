// Each new puzzle has a draw of its own, whatever its editor does with tabs and drafts.
import test_tabs { BrowserTab, css }
import server/scenarios { TestClient, wait }
import /share/matching { Matching }
import /share/theme { Theme, ThemeList }
import ../desk
import ../main { play }
import ../testing/accounts { editor }
import ../testing/desk_screens { previewed_clues, type_theme }
import ../testing/puzzles { march }

with scenarios, test_tabs

const regatta = "The Harbor Regatta"

data Draw { clues: List<Text>, answer: Matching }

fn saved_draw(ed: TestClient, day: Int) -> Draw {
  preview = ed.send(Server.desk.preview(ed.send(Server.desk.recipe_for(march(day)))))
  Draw { clues: preview.clues, answer: preview.answer }
}

// Saves the tab's puzzle for that day, and fails unless it gets the clues that were previewed.
fn schedule(ed: TestClient, tab: BrowserTab, day: Int) -> Draw {
  tab.type("Date", "{march(day)}")
  clues = previewed_clues(tab)
  if day == 1 {
    tab.click("Publish now")
    tab.click("Publish")
  } else {
    tab.click("Schedule")
  }

  expect tab.address() == "/desk"
  draw = saved_draw(ed, day)
  expect draw.clues == clues
  draw
}

fn continue_in_new_tab(ed: TestClient) -> BrowserTab {
  tab = ed.open_tab("/desk/new")
  tab.click("Continue here")
  tab
}

test "a tab whose puzzle was published from another draws the next one afresh" {
  play(() => {
    (todays_theme, next_theme) = each((regatta, regatta), ("Maple Street", "The Morning Rush"))
    ed = editor("ed")
    first = ed.open_tab("/desk/new")
    first.click(todays_theme)
    clues = previewed_clues(first)
    today = schedule(ed, continue_in_new_tab(ed), 1)
    expect today.clues == clues
    expect ed.open_tab("/puzzles/2027-03-01").texts(css(".clue")) == clues

    first.click(next_theme)
    tomorrow = schedule(ed, first, 2)
    expect tomorrow.clues != today.clues and tomorrow.answer != today.answer
  })
}

test "two unsaved puzzles have a draw each, which rewording and moving keep" {
  play(() => {
    ed = editor("ed")
    first = ed.open_tab("/desk/new")
    first.click(regatta)
    wait(1s)
    second = continue_in_new_tab(ed)
    wait(1s)
    first.click(regatta)
    (sooner, later) = (schedule(ed, first, 2), schedule(ed, second, 3))
    expect sooner.clues != later.clues and sooner.answer != later.answer

    second.click("Revise Mar 3")
    second.type("Title", "The Regatta Again")
    second.type("Date", "2027-03-04")
    second.click("Save")
    expect saved_draw(ed, 4) == later
  })
}

type Tab = first | second
type Act = pick_theme | type_lists | take_over | reload | cancel | save
type Acts = List<(Tab, Act)> where it.size <= 6

// Each key takes time, so its words are as short as can be.
const tiny_theme = Theme {
  title: "T",
  lists: [
    ThemeList { name: "G", items: ["a", "b", "c"] },
    ThemeList { name: "H", items: ["d", "e", "f"], phrase: "has the _" },
  ],
}

// Each act leaves the tab at New puzzle. `days` has those that are taken.
fn act_in(ed: TestClient, tab: BrowserTab, act: Act, edit days: List<Int>) {
  is_blank = tab.value("Title").is_empty()
  last_offer = css(".autosave button:nth-last-of-type(2)", text: "Continue here")
  match act {
    :pick_theme => {
      tab.click("Maple Street")
      if tab.is_visible("Replace") { tab.click("Replace") }
    }
    :type_lists => if is_blank { type_theme(tab, tiny_theme, pastes_items: true) }
    :take_over => if tab.is_visible(last_offer) { tab.click(last_offer) }
    :reload => tab.reload()
    :cancel => tab.click("Cancel")
    :save => {
      if is_blank { type_theme(tab, tiny_theme, pastes_items: true) }
      days.push(days.size + 2)
      _ = schedule(ed, tab, days.size + 1)
    }
  }

  if tab.address() == "/desk" { tab.click("New puzzle") }
  wait(1s)
}

// Such small puzzles often have one answer by chance, so this compares their seeds.
fn expect_own_draws(acts: [(Tab, Act)]) {
  play(() => {
    ed = editor("ed")
    tabs = Tab.all.map(_ => ed.open_tab("/desk/new"))
    var days = List<Int>()
    act_in(ed, tabs[0], :pick_theme, edit days)
    act_in(ed, tabs[1], :take_over, edit days)
    for (tab, act) in acts { act_in(ed, tabs[Int(tab)], act, edit days) }
    for tab in tabs { act_in(ed, tab, :save, edit days) }
    seeds = days.map(day => ed.send(Server.desk.recipe_for(march(day))).seed)
    expect Set.of(seeds).size == days.size
  })
}

test "whatever an editor does in two tabs, each puzzle is as previewed and has its own draw" (
  acts: Acts,
) {
  set_time_limit(5m)
  expect_own_draws(acts)
}

test "a tab draws afresh each time that it loses a draft, even one that was typed by hand" {
  expect_own_draws([(:first, :type_lists), (:second, :take_over)])
}
