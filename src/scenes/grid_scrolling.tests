// A grid that's scrolled sideways shows no name over the wrong thing.
import test_tabs { BoundingBox, BrowserTab, css }
import server/scenarios { wait }
import /share/starter_themes { starter_themes }
import ../desk { Recipe }
import ../main { play }
import ../testing/player_screens { open_puzzle }
import ../testing/puzzles { regatta_recipe }
import ../testing/sample_themes { largest_theme }
import ../testing/sight { Viewport }

with scenarios, test_tabs

fn scroll_grid(window: Viewport, right: F64) {
  window.tab.scroll_by(css("#grid"), right, 0.0)
  wait(1s)
  window.scroll_by(window.tab.bounding_box(css("#grid")).y - 70.0)
  wait(1s)
}

// Fails unless the selector matches what's on top, at two opposite corners of the box. This points
// at the grid, since pointing at a heading, as `Viewport.see` does, would scroll the grid back.
fn expect_on_top(tab: BrowserTab, box: BoundingBox, selector: Str) {
  grid = tab.bounding_box(css("#grid"))
  for (x, y) in [(3.0, 3.0), (box.width - 3.0, box.height - 3.0)] {
    tab.point_at(css("#grid"), box.x - grid.x + x, box.y - grid.y + y)
    expect tab.count(css("#grid {selector}:hover")) == 1
  }
}

// Above the row names there's just the grid's blank corner, over both rows of headings.
fn see_row_names_with_nothing_above(tab: BrowserTab) {
  (heads, name) =
    (tab.bounding_box(css("#grid thead")), tab.bounding_boxes(css("th[scope=row]"))[0])
  expect name.x == tab.bounding_box(css("#grid")).x
  expect_on_top(tab, name, "th[scope=row]")
  expect_on_top(tab, BoundingBox { ..heads, x: name.x, width: name.width }, "thead td")
}

test "at the right end of the Regatta's grid, no boat's name is above the skippers" {
  play(() => {
    tab = open_puzzle(regatta_recipe(1))
    window = Viewport(tab, (390, 800))
    scroll_grid(window, 9000.0)
    see_row_names_with_nothing_above(tab)
    window.see(css("th[scope=col]", text: "fifth"))
  })
}

// Every column that's clear of the row names, and in the window, has its name straight above it.
fn see_names_over_columns(tab: BrowserTab) {
  (grid, row_name) = (tab.bounding_box(css("#grid")), tab.bounding_boxes(css("th[scope=row]"))[0])
  names = tab.bounding_boxes(css("#grid th[scope=col]"))
  for column, cell in tab.bounding_boxes(css("#grid tbody tr:first-child td")) {
    expect (names[column].x, names[column].width) == (cell.x, cell.width)
    if cell.x >= row_name.x + row_name.width and cell.x + cell.width <= grid.x + grid.width {
      expect_on_top(tab, names[column], "th[scope=col]:nth-child({column + 1})")
    }
  }
}

test "however far a grid is scrolled, each name is above its own column or out of sight" {
  set_time_limit(5m)
  play(() => {
    theme = each(starter_themes[2], largest_theme("W"))
    tab = open_puzzle(Recipe { ..regatta_recipe(1), theme })
    for width in [320, 390] {
      window = Viewport(tab, (width, 800))
      for distance in [-9000.0, 13.0, 40.0, 50.0, 9000.0] {
        scroll_grid(window, distance)
        see_row_names_with_nothing_above(tab)
        see_names_over_columns(tab)
        is_scrolled = tab.bounding_box(css("#grid thead")).x < tab.bounding_box(css("#grid")).x
        expect is_scrolled == (distance > 0.0)
      }
    }
  })
}
