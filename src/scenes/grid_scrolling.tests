// A grid that's scrolled sideways shows no name over the wrong thing.
import test_tabs { css }
import server/scenarios { wait }
import /share/starter_themes { starter_themes }
import ../desk { Recipe, regatta_recipe }
import ../main { play }
import ../proofreading { largest_theme }
import ./hint_layout { open_puzzle }
import ./sight { Viewport }

with scenarios, test_tabs

fn scroll_grid(window: Viewport, right: F64) {
  window.tab.scroll_by(css("#grid"), right, 0.0)
  wait(1s)
  window.scroll_by(window.tab.bounding_box(css("#grid")).y - 70.0)
  wait(1s)
}

// Above the row names there's just the grid's blank corner, over both rows of headings.
fn see_row_names_with_nothing_above(window: Viewport) {
  (tab, corner) = (window.tab, css("#grid thead td"))
  first_name = css("#grid tr:first-child th[scope=row]")
  (box, heads, name) =
    (tab.bounding_box(corner), tab.bounding_box(css("#grid thead")), tab.bounding_box(first_name))
  expect (box.x, box.width, box.y, box.height) == (name.x, name.width, heads.y, heads.height)
  for target in [corner, first_name] { window.see(target) }
}

test "at the right end of the Regatta's grid, no boat's name is above the skippers" {
  play(() => {
    window = Viewport(open_puzzle(regatta_recipe(1)), (390, 800))
    scroll_grid(window, 9000.0)
    window.see(css("th[scope=col]", text: "fifth"))
    see_row_names_with_nothing_above(window)
  })
}

// Every column that's clear of the row names, and in the window, has its name straight above it.
fn see_names_over_columns(window: Viewport) {
  tab = window.tab
  (grid, row_name) = (tab.bounding_box(css("#grid")), tab.bounding_boxes(css("th[scope=row]"))[0])
  names = tab.bounding_boxes(css("#grid th[scope=col]"))
  for column, cell in tab.bounding_boxes(css("#grid tbody tr:first-child td")) {
    expect (names[column].x, names[column].width) == (cell.x, cell.width)
    if cell.x >= row_name.x + row_name.width and cell.x + cell.width <= grid.x + grid.width {
      window.see(css("#grid th[scope=col]:nth-child({column + 1})"))
    }
  }
}

test "however far a grid is scrolled, each name is above its own column or out of sight" {
  set_time_limit(5m)
  play(() => {
    theme = each(starter_themes[2], largest_theme("W"))
    tab = open_puzzle(Recipe { ..regatta_recipe(1), theme })
    for width in [320, 390] {
      window = Viewport(tab, (width, 800))
      for distance in [-9000.0, 13.0, 40.0, 75.0, 9000.0] {
        scroll_grid(window, distance)
        see_row_names_with_nothing_above(window)
        see_names_over_columns(window)
      }
    }
  })
}
