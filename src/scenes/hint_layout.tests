// A player never has to hunt for what a hint points at.
import test_tabs { BrowserTab, css }
import server/scenarios { wait }
import /share/starter_themes { starter_themes }
import /share/theme { Theme }
import ../desk { Recipe }
import ../main { play }
import ../playing
import ../testing/accounts { editor, joined }
import ../testing/player_screens { open_puzzle, todays_puzzle }
import ../testing/players { progress_of }
import ../testing/puzzles { march, regatta_recipe }
import ../testing/sample_themes { largest_theme }
import ../testing/sight { Viewport }

with scenarios, test_tabs

// The row and column of each cell that matches the selector.
fn places_of(tab: BrowserTab, selector: Str) -> List<(Int, Int)> {
  rows = tab.bounding_boxes(css("[aria-label=Grid] th[scope=row]"))
  columns = tab.bounding_boxes(css("[aria-label=Grid] th[scope=col]"))
  tab.bounding_boxes(css(selector)).map(
    cell => (
      rows.count(row => row.y < cell.y + cell.height / 2.0) - 1,
      columns.count(column => column.x < cell.x + cell.width / 2.0) - 1,
    )
  )
}

fn cell_and_names(row: Int, column: Int) -> List<Text> {
  [
    css("#cell-{row}-{column}"),
    css("[aria-label=Grid] tr:nth-child({row + 1}) th[scope=row]"),
    css("[aria-label=Grid] th[scope=col]:nth-child({column + 1})"),
  ]
}

fn see_whole_hint(window: Viewport) {
  places = places_of(window.tab, ".cell:is(.given, .target)")
  for target in Set.of(places.flat_map(((row, column)) => cell_and_names(row, column))) {
    window.see(target)
  }

  window.see(css(".panel"))
}

test "each hint of The Harbor Regatta is in the window with its cells and their names" {
  set_time_limit(10m)
  play(() => {
    tab = open_puzzle(regatta_recipe(1))
    window = Viewport(tab, (1280, 800))
    while tab.is_disabled("Submit answer") {
      tab.click("Next deduction")
      see_whole_hint(window)
      tab.click("Mark it")
    }

    tab.click("Submit answer")
    expect tab.is_visible("Solved!")
  })
}

test "a wrong yes in the top row is in the window with its hint" {
  play(() => {
    tab = open_puzzle(regatta_recipe(1))
    window = Viewport(tab, (1280, 800))
    tab.press_in("Nadia and Heron: blank", "y")
    window.scroll_to_bottom()
    tab.click("Next deduction")
    expect tab.has_text(css(".advice"), "Your yes for Nadia and Heron is wrong.")
    see_whole_hint(window)
  })
}

test "on a phone, one press shows a hint's cell, and neither marks nor costs anything" {
  play(() => {
    tab = open_puzzle(regatta_recipe(1))
    window = Viewport(tab, (390, 800))
    tab.press_in("Rosa and fifth: blank", "n")
    tab.reload()
    tab.click("Next deduction")
    expect tab.bounding_box("Rosa and fifth: no").x > window.width
    wait(1s)
    window.press("Show me")
    window.see("Rosa and fifth: no")
    tab.reload()
    expect tab.is_visible("Rosa and fifth: no") and tab.count(css(".mark-yes, .mark-no")) == 1
    expect tab.is_visible("1 hint taken")
  })
}

test "Show me passes over a cell that the player has marked since" {
  play(() => {
    tab = open_puzzle(regatta_recipe(1))
    tab.click("Next deduction")
    while tab.count(css(".cell.target")) < 2 {
      tab.click("Mark it")
      tab.click("Next deduction")
    }

    for _ in 0..2 {
      tab.click("Show me")
      expect tab.count(css(".target.mark-blank:focus")) == 1
      tab.press("n")
    }
  })
}

// Opens a puzzle whose grid is marked up to the point where the next hint is its longest.
fn open_before_longest_hint(theme: Theme) -> BrowserTab {
  (ed, ann) = (editor("ed"), joined("ann"))
  recipe = Recipe { date: march(1), theme, difficulty: :tricky, seed: 1 }
  ed.send(Server.desk.schedule(recipe))
  steps = ed.send(Server.desk.preview(recipe)).walkthrough
  for step in steps {
    if steps.all(other => other.size <= step.size) { break }
    ann.send(Server.playing.take_hint(march(1)))
    advice = progress_of(ann).advice else panic("a hint was just taken")
    ann.send(Server.playing.mark(march(1), advice.changes))
  }

  ann.open_tab(todays_puzzle)
}

// If the whole grid fits beside the longest hint, then so do any hint's cells and their names.
test "from 1280 by 800 up, any puzzle's whole grid is in the window with its hint" {
  set_time_limit(10m)
  play(() => {
    tab = open_before_longest_hint(
      each(starter_themes[0], starter_themes[2], largest_theme("n"), largest_theme("W"))
    )
    for size in [(1280, 800), (1280, 1400), (1920, 800), (2560, 1440)] {
      window = Viewport(tab, size)
      for distance in [-9000.0, 9000.0] {
        window.scroll_by(distance)
        wait(1s)
        tab.click("Next deduction")
        window.see(css("[aria-label=Grid]"))
        window.see(css(".panel"))
        expect not tab.overflows_horizontally(css("html, .scroller, .panel"))
      }
    }
  })
}

test "in a smaller window, one press shows a hint's cell in any corner of the grid" {
  set_time_limit(10m)
  play(() => {
    tab = open_puzzle(Recipe {
      ..regatta_recipe(1),
      theme: each(starter_themes[2], largest_theme("W")),
    })

    // Each of these is a no in the answer. The grid stays scrolled sideways from the one before.
    for (row, column) in [(0, 14), (14, 0), (3, 14), (0, 0)] {
      [cell, row_name, _] = cell_and_names(row, column) else panic("a cell has two names")
      tab.press_in(cell, "y")
      for size in [(320, 568), (844, 390), (1024, 768), (1366, 650), (390, 800)] {
        window = Viewport(tab, size)
        tab.click("Next deduction")
        wait(1s)
        tab.click("Show me")
        for target in [cell, row_name] { window.see(target) }
        expect tab.is_focused(cell) and not tab.overflows_horizontally(css("html"))
      }

      tab.click("Fix it")
    }

    expect tab.is_visible("4 hints taken")
  })
}
