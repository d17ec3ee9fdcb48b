// An editor can always reach and press the button that saves a puzzle.
import test_tabs { css }
import server/scenarios { wait }
import /share/starter_themes { starter_themes }
import ../desk { Recipe }
import ../main { play }
import ../testing/accounts { editor, joined }
import ../testing/desk_screens { unfold_preview }
import ../testing/player_screens { todays_puzzle }
import ../testing/puzzles { regatta_recipe, set_puzzles }
import ../testing/sample_themes { largest_theme }
import ../testing/sight { Viewport, windows }

with scenarios, test_tabs

test "an editor publishes The Harbor Regatta with the pointer" {
  set_time_limit(5m)
  play(() => {
    tab = editor("ed").open_tab("/desk/new")
    window = Viewport(tab, each((390, 800), (1280, 800), (1366, 650), (1920, 950)))
    tab.click("The Harbor Regatta")
    wait(1s)
    if each(false, true) { unfold_preview(tab) }
    window.scroll_to_bottom()
    window.press("Publish now")
    tab.click("Publish")
    expect joined("ann").open_tab(todays_puzzle).texts(css("h1")) == ["The Harbor Regatta"]
  })
}

test "an editor saves a revised Harbor Regatta with the pointer" {
  play(() => {
    ed = editor("ed")
    ed.send(Server.desk.schedule(regatta_recipe(2)))
    tab = ed.open_tab("/desk/puzzles/2027-03-02")
    window = Viewport(tab, (1280, 800))
    tab.type("Title", "Fog")
    wait(1s)
    window.scroll_to_bottom()
    window.press("Save")
    expect tab.texts(css("td:nth-child(2)")) == ["Fog"]
  })
}

test "an editor reads that a date is taken, and cancels with the pointer" {
  play(() => {
    tab = set_puzzles([2]).open_tab("/desk/new")
    window = Viewport(tab, (1280, 800))
    tab.click("The Harbor Regatta")
    tab.type("Date", "2027-03-02")
    wait(1s)
    window.scroll_to_bottom()
    window.press("Schedule")
    window.see(css(".form-error", text: "That date already has a puzzle. Pick another."))
    window.press("Cancel")
    expect tab.address() == "/desk"
  })
}

// Scrolls down the page, and expects both edges of each line to come clear of the bars on the way.
fn expect_readable_preview(window: Viewport) {
  lines = css(".preview :is(button, p, li, summary)")
  page_height = window.tab.bounding_box(css("html")).height
  window.scroll_by(-page_height)
  var tops = Set<Int>(), bottoms = Set<Int>(), scrolled = 0.0
  (bar, stride) = (60.0, window.height - 130.0)
  while scrolled < page_height {
    for index, box in window.tab.bounding_boxes(lines) {
      if bar <= box.y <= window.height - bar { tops.add(index) }
      if bar <= box.y + box.height <= window.height - bar { bottoms.add(index) }
    }

    window.scroll_by(stride)
    scrolled += stride
  }

  expect tops.size == window.tab.texts(lines).size and bottoms.size == tops.size
}

test "in any window and with any preview, the buttons and a refusal are uncovered" {
  set_time_limit(5m)
  play(() => {
    ed = set_puzzles([2])
    theme = each(starter_themes[0], starter_themes[2], largest_theme("W"))
    ed.send(Server.desk.schedule(Recipe { ..regatta_recipe(3), theme }))
    tab = ed.open_tab("/desk/puzzles/2027-03-03")
    tab.type("Date", "2027-03-02")
    wait(1s)
    if each(false, true) { unfold_preview(tab) }
    for size in windows {
      window = Viewport(tab, size)
      window.scroll_to_bottom()
      window.press("Save")
      wait(1s)
      for target in [css(".form-error"), "Cancel", "Save"] { window.see(target) }
      expect not tab.overflows_horizontally(css("html, .preview, .preview li"))
      expect not tab.bounding_box(css(".preview")).overlaps(tab.bounding_box(css(".fields")))
    }
  })
}

test "every line of the preview can be scrolled to" {
  set_time_limit(5m)
  play(() => {
    tab = editor("ed").open_tab("/desk/new")
    tab.click("The Harbor Regatta")
    wait(1s)
    if each(false, true) { unfold_preview(tab) }
    for size in windows { expect_readable_preview(Viewport(tab, size)) }
  })
}

// Turns the wheel over a dialog until the target is above its lower edge.
fn see_in_dialog(window: Viewport, target: Str) {
  (frame, box) = (window.tab.bounding_box(css("dialog")), window.tab.bounding_box(target))
  below = box.y + box.height - (frame.y + frame.height - 10.0)
  if below > 0.0 { window.tab.scroll_by(css("dialog"), 0.0, below) }
  window.see(target)
}

test "three comparisons are confirmed at once in a small window, with all of it in reach" {
  set_time_limit(5m)
  play(() => {
    ed = editor("ed")
    theme = each(starter_themes[2], largest_theme("W"))
    ed.send(Server.desk.schedule(Recipe { ..regatta_recipe(2), theme }))
    tab = ed.open_tab("/desk/puzzles/2027-03-02")
    window = Viewport(tab, each((390, 800), (320, 568), (844, 390)))
    tab.type("Date", "2027-03-01")
    for number in 2..=4 {
      tab.type("Comparison for list {number}", "{number}".pad_end(40, 'W'))
    }

    wait(1s)
    window.scroll_to_bottom()
    window.press("Publish now")
    wait(1s)

    window.see(css("dialog h2", text: "Publish today's puzzle?"))
    expect tab.count(css("dialog li")) == 15 and not tab.overflows_horizontally(css("dialog"))
    for position in 1..4 {
      for part in ["ol", ".meaning", "button"] {
        see_in_dialog(window, css("dialog .list-{position} {part}"))
      }
    }

    for button in ["Go back", "Publish"] { see_in_dialog(window, button) }
    window.press("Publish")
    expect joined("ann").open_tab(todays_puzzle).texts(css("h1")) == [theme.title]
  })
}
