// A player never has to hunt for what a hint points at.
import test_tabs { BrowserTab, css }
import server/scenarios { wait }
import ../account { joined }
import ../desk { Recipe, editor, regatta_recipe }
import ../main { play }
import ./marking { todays_puzzle }
import ./sight { Viewport }

with scenarios, test_tabs

fn open_puzzle(recipe: Recipe) -> BrowserTab {
  editor("ed").send(Server.desk.schedule(recipe))
  joined("ann").open_tab(todays_puzzle)
}

// The row and column of each cell that matches the selector.
fn places_of(tab: BrowserTab, selector: Str) -> List<(Int, Int)> {
  rows = tab.bounding_boxes(css("[aria-label=Grid] th[scope=row]"))
  columns = tab.bounding_boxes(css("[aria-label=Grid] th[scope=col]"))
  tab.bounding_boxes(css(selector)).map(
    cell => (
      rows.count(row => row.y < cell.y + cell.height / 2.0) - 1,
      columns.count(column => column.x < cell.x + cell.width / 2.0) - 1,
    )
  )
}

fn cell_and_names(row: Int, column: Int) -> List<Text> {
  [
    css("#cell-{row}-{column}"),
    css("[aria-label=Grid] tr:nth-child({row + 1}) th[scope=row]"),
    css("[aria-label=Grid] th[scope=col]:nth-child({column + 1})"),
  ]
}

fn see_whole_hint(window: Viewport) {
  places = places_of(window.tab, ".cell:is(.given, .target)")
  for target in Set.of(places.flat_map(((row, column)) => cell_and_names(row, column))) {
    window.see(target)
  }

  window.see(css(".panel"))
}

test "each hint of The Harbor Regatta is in the window with its cells and their names" {
  set_time_limit(10m)
  play(() => {
    tab = open_puzzle(regatta_recipe(1))
    window = Viewport(tab, (1280, 800))
    while tab.is_disabled("Submit answer") {
      tab.click("Next deduction")
      see_whole_hint(window)
      tab.click("Mark it")
    }

    tab.click("Submit answer")
    expect tab.is_visible("Solved!")
  })
}

test "a wrong yes in the top row is in the window with its hint" {
  play(() => {
    tab = open_puzzle(regatta_recipe(1))
    window = Viewport(tab, (1280, 800))
    tab.press_in("Nadia and Heron: blank", "y")
    window.scroll_to_bottom()
    tab.click("Next deduction")
    expect tab.has_text(css(".advice"), "Your yes for Nadia and Heron is wrong.")
    see_whole_hint(window)
  })
}

test "on a phone, one press shows a hint's cell, and neither marks nor costs anything" {
  play(() => {
    tab = open_puzzle(regatta_recipe(1))
    window = Viewport(tab, (390, 800))
    tab.press_in("Rosa and fifth: blank", "y")
    tab.reload()
    tab.click("Next deduction")
    expect tab.bounding_box("Rosa and fifth: yes").x > window.width
    wait(1s)
    window.press("Show me")
    window.see("Rosa and fifth: yes")
    tab.reload()
    expect tab.is_visible("Rosa and fifth: yes") and tab.count(css(".mark-yes, .mark-no")) == 1
    expect tab.is_visible("1 hint taken")
  })
}
