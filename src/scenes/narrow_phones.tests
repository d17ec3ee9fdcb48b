// From 320 pixels up, every score and every notice can be read whole without scrolling sideways.
import calls { Edit }
import test_tabs { BrowserTab, css }
import server/scenarios { TestClient, wait }
import ../account { joined }
import ../desk { editor, march }
import ../main { play }
import ../playing { near_miss, pet_mark, set_puzzles, vet_answer }
import ../scores { solve }
import ./scoreboards { score_rows }
import ./sight { Viewport }

with scenarios, test_tabs

// Fails unless each match is between the window's sides, and has room for all that's in it.
fn expect_whole(window: Viewport, selector: Str) {
  boxes = window.tab.bounding_boxes(css(selector))
  expect boxes.all(box => box.x >= 0.0 and box.x + box.width <= window.width)
  expect not window.tab.overflows_horizontally(css("html, {selector}"))
}

fn expect_whole_scores(tab: BrowserTab) {
  for width in [320, 360, 390] {
    expect_whole(Viewport(tab, (width, 800)), ".scores, .scores :is(table, th, td)")
  }
}

fn renamed(was: Str, name: Str) -> TestClient {
  player = joined(was)
  _ = player.send(Server.account.rename(Edit.of(was, name)))
  player
}

test "on a narrow phone, the standings and today's scoreboard show each number whole" {
  set_time_limit(5m)
  play(() => {
    (ed, ann) = (set_puzzles(List.filled_by(12, index => index + 1)), joined("ann"))
    for day in 1..=12 {
      if day > 1 { wait(24h) }
      for hint in 0..10 {
        ann.send(Server.playing.mark(march(day), pet_mark(0, hint % 2 == 0)))
        ann.send(Server.playing.take_hint(march(day)))
      }

      answer = vet_answer(ed, day)
      for given in [near_miss(answer), answer] {
        ann.send(Server.playing.submit(march(day), given))
      }
    }

    long_name = "W".repeat(100)
    solve(renamed("bo", long_name), 12)
    tab = ann.open_tab("/standings")
    expect score_rows(tab) == ["1 ann (you) 12 120 12 12", "2 {long_name} 1 0 0 1"]
    expect_whole_scores(tab)
    for address in ["/", "/puzzles/2027-03-12"] {
      tab.visit(address)
      expect score_rows(tab) == ["1 {long_name} 0 0", "2 ann (you) 10 1"]
      expect_whole_scores(tab)
    }
  })
}

test "on a narrow phone, the desk's warning that no stand-in will cover a day is all in view" {
  play(() => {
    window = Viewport(editor("ed").open_tab("/desk"), (320, 568))
    window.see(css(".status", text: "No stand-in will cover it, so it will have no puzzle."))
    expect_whole(window, ".status")
  })
}
