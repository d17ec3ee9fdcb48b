// A grid that's scrolled sideways shows no name over the wrong thing.
import test_tabs { css }
import server/scenarios { wait }
import ../desk { regatta_recipe }
import ../main { play }
import ./hint_layout { open_puzzle }
import ./sight { Viewport }

with scenarios, test_tabs

fn scroll_grid(window: Viewport, right: F64) {
  window.tab.scroll_by(css("#grid"), right, 0.0)
  wait(1s)
  window.scroll_by(window.tab.bounding_box(css("#grid")).y - 70.0)
  wait(1s)
}

// Above the row names there's just the grid's blank corner, over both rows of headings.
fn see_row_names_with_nothing_above(window: Viewport) {
  (tab, corner) = (window.tab, css("#grid thead td"))
  first_name = css("#grid tr:first-child th[scope=row]")
  (box, heads, name) =
    (tab.bounding_box(corner), tab.bounding_box(css("#grid thead")), tab.bounding_box(first_name))
  expect (box.x, box.width, box.y, box.height) == (name.x, name.width, heads.y, heads.height)
  for target in [corner, first_name] { window.see(target) }
}

test "at the right end of the Regatta's grid, no boat's name is above the skippers" {
  play(() => {
    window = Viewport(open_puzzle(regatta_recipe(1)), (390, 800))
    scroll_grid(window, 9000.0)
    window.see(css("th[scope=col]", text: "fifth"))
    see_row_names_with_nothing_above(window)
  })
}
