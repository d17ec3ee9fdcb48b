// A hundred of the largest themes can be used on a phone.
import test_tabs { css }
import server/scenarios { TestClient, wait }
import /share/theme { Theme }
import ../desk { Recipe }
import ../main { play }
import ../rotation
import ../testing/accounts { editor }
import ../testing/desk_screens { listed_themes, shown_queue, unfold_preview }
import ../testing/own_themes { queue_seen_by, titles_of }
import ../testing/puzzles { vet_recipe }
import ../testing/sample_themes { largest_theme }
import ../testing/sight { Viewport, windows }
import ../themes { Outline }

with scenarios, test_tabs

fn long_title(number: Int) -> Text { number.zero_pad(3).pad_end(60, 'W') }

// Ed has a hundred themes, all in the rotation.
fn full_desk() -> TestClient {
  (ed, theme) = (editor("ed"), largest_theme("W"))
  for number in 1..=100 {
    outline = Outline { theme: Theme { ..theme, title: long_title(number) }, difficulty: :tricky }
    ed.send(Server.rotation.put_in(ed.send(Server.themes.add(outline))))
  }

  ed
}

// Scrolls the page until the target is halfway down the window, and presses it.
fn reach(window: Viewport, target: Str) {
  expect not window.tab.overflows_horizontally(css("html"))
  window.scroll_by(window.tab.bounding_box(target).y - window.height / 2.0)
  window.press(target)
  wait(1s)
}

test "with a hundred themes, a phone refuses another, and can change or take out the last" {
  set_time_limit(5m)
  play(() => {
    (ed, last) = (full_desk(), long_title(100))
    tab = ed.open_tab("/desk/themes/new")
    window = Viewport(tab, (390, 800))
    tab.type("Title", "One more")
    wait(1s)
    reach(window, "Save theme")
    window.see(css(".form-error", text: "You already have 100 themes. Delete one to make room."))
    reach(window, "Cancel")

    reach(window, css(".themes nav button", text: "10"))
    reach(window, "Take out {last}")
    expect queue_seen_by(ed).last() == long_title(99)
    reach(window, "Delete {last}")
    expect not tab.overflows_horizontally(css("dialog"))
    tab.press("escape")
    reach(window, "Change {last}")
    tab.type("Title", "Sale")
    reach(window, "Save theme")
    expect titles_of(ed).size == 100 and titles_of(ed).last() == "Sale"

    tab.type(css(".themes input"), "sale")
    wait(1s)
    expect listed_themes(tab) == ["Sale"]
    reach(window, css(".rotation nav button", text: "10"))
    expect shown_queue(tab).last() == "99. {long_title(99)}"
    reach(window, "Take out number 99")
    expect queue_seen_by(ed).size == 98
  })
}

test "with a hundred themes, New puzzle shows its title on a phone, and can start from any" {
  set_time_limit(5m)
  play(() => {
    tab = full_desk().open_tab("/desk/new")
    window = Viewport(tab, (390, 800))
    for number in [1, 57, 100] {
      window.see("Title")
      window.press("Your themes")
      wait(1s)
      (menu, item) = (css("[role=menu]"), css("[role=menuitem]", showing: long_title(number)))
      tab.scroll_by(menu, 0.0, tab.bounding_box(item).y - 400.0)
      expect not tab.overflows_horizontally(css("html, [role=menu]"))
      window.press(item)
      wait(1s)
      expect tab.value("Title") == long_title(number) and tab.count(css(".chip")) == 20
      expect not tab.overflows_horizontally(css("html"))
    }
  })
}

test "in any window, the desk's buttons fit beside the longest titles" {
  set_time_limit(5m)
  play(() => {
    ed = full_desk()
    ed.send(Server.desk.schedule(Recipe { ..vet_recipe(2), theme: largest_theme("W") }))
    tab = ed.open_tab("/desk")
    for size in windows {
      window = Viewport(tab, size)
      expect not tab.overflows_horizontally(css("html"))
      expect tab.bounding_boxes(css("td .small")).all(box => box.x + box.width <= window.width)
    }
  })
}

test "in any window, the theme form's buttons and a refusal are uncovered" {
  set_time_limit(5m)
  play(() => {
    ed = editor("ed")
    id = ed.send(Server.themes.add(Outline { theme: largest_theme("W"), difficulty: :tricky }))
    tab = ed.open_tab("/desk/themes/{id}")
    tab.type("Name of list 1", "")
    wait(1s)
    for size in windows {
      window = Viewport(tab, size)
      window.scroll_to_bottom()
      window.press("Save theme")
      wait(1s)
      for target in [css(".form-error"), "Cancel", "Save theme"] { window.see(target) }
    }

    tab.type("Name of list 1", "Owners")
    wait(1s)
    unfold_preview(tab)
    for size in windows {
      window = Viewport(tab, size)
      window.scroll_to_bottom()
      for target in ["Cancel", "Save theme"] { window.see(target) }
      expect not tab.overflows_horizontally(css("html, .preview"))
    }
  })
}
