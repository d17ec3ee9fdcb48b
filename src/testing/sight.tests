// What a person can see and press in a window, without scrolling. `is_visible` and `click` can't
// tell that, since they accept what's off the screen. A test that uses these runs in Chromium.
import test_tabs { BoundingBox, BrowserTab, css }

pub data Viewport { tab: BrowserTab, width: F64, height: F64 }

pub fn Viewport.new(tab: BrowserTab, size: (Int, Int)) -> Viewport {
  tab.resize(size.0, size.1)
  Viewport { tab, width: F64(size.0), height: F64(size.1) }
}

// Turns the wheel over the top bar, so that it's the page that scrolls.
pub fn Viewport.scroll_by(self, down: F64) { @tab.scroll_by(css(".brand"), 0.0, down) }

pub fn Viewport.scroll_to_bottom(self) { @scroll_by(@tab.bounding_box(css("html")).height) }

// A page scrolls by whole pixels, so a box may stick out by a fraction of one.
fn Viewport.holds(self, box: BoundingBox) -> Bool {
  box.x > -1.0
    and box.x + box.width < @width + 1.0
    and box.y > -1.0
    and box.y + box.height < @height + 1.0
}

// Fails unless all of the target is in the window, with nothing over it.
pub fn Viewport.see(self, target: Str) {
  box = @tab.bounding_box(target)
  expect @holds(box)

  // `point_at` fails if something else is there. Two opposite corners try all four sides.
  @tab.point_at(target, 3.0, 3.0)
  @tab.point_at(target, box.width - 3.0, box.height - 3.0)
  expect @tab.bounding_box(target) == box  // Pointing at it took no scrolling.
}

pub fn Viewport.press(self, target: Str) {
  @see(target)
  @tab.pointer_down()
  @tab.pointer_up()
}

// From a small phone up, including both sides of the widths at which the layout changes.
pub const windows = [
  (320, 568), (390, 800), (844, 390), (895, 700), (896, 500), (1280, 800), (2560, 1440),
]
