// From 320 pixels up, every score and every notice can be read whole without scrolling sideways.
import calls { Edit }
import test_tabs { BrowserTab, css }
import server/scenarios { TestClient, wait }
import ../account
import ../desk { Recipe }
import ../main { play }
import ../people
import ../playing
import ../rotation
import ../testing/accounts { editor, invited, joined, signed_in }
import ../testing/matchings { near_miss }
import ../testing/player_screens { score_rows }
import ../testing/players { pet_mark, solve_vet_puzzle }
import ../testing/puzzles { march, set_puzzles, vet_answer, vet_recipe }
import ../testing/sample_themes { largest_theme }
import ../testing/sight { Viewport }
import ../themes { Outline }

with scenarios, test_tabs

// Fails unless each match is between the window's sides, and has room for all that's in it.
fn expect_whole(window: Viewport, selector: Str) {
  boxes = window.tab.bounding_boxes(css(selector))
  expect boxes.all(box => box.x >= 0.0 and box.x + box.width <= window.width)
  expect not window.tab.overflows_horizontally(css("html, {selector}"))
}

fn expect_whole_scores(tab: BrowserTab) {
  for width in [320, 360, 390] {
    expect_whole(Viewport(tab, (width, 800)), ".scores, .scores td")
  }
}

fn renamed(was: Str, name: Str) -> TestClient {
  player = joined(was)
  _ = player.send(Server.account.rename(Edit.of(was, name)))
  player
}

test "on a narrow phone, the standings and today's scoreboard show each number whole" {
  set_time_limit(5m)
  play(() => {
    (ed, ann) = (set_puzzles(List.filled_by(12, index => index + 1)), joined("ann"))
    for day in 1..=12 {
      if day > 1 { wait(24h) }
      for hint in 0..10 {
        ann.send(Server.playing.mark(march(day), pet_mark(0, hint % 2 == 0)))
        ann.send(Server.playing.take_hint(march(day)))
      }

      answer = vet_answer(ed, day)
      for given in [near_miss(answer), answer] {
        ann.send(Server.playing.submit(march(day), given))
      }
    }

    long_name = "W".repeat(100)
    solve_vet_puzzle(renamed("bo", long_name), 12)
    tab = ann.open_tab("/standings")
    expect score_rows(tab) == ["1 ann (you) 12 120 12 12", "2 {long_name} 1 0 0 1"]
    expect_whole_scores(tab)
    for address in ["/", "/puzzles/2027-03-12"] {
      tab.visit(address)
      expect score_rows(tab) == ["1 {long_name} 0 0", "2 ann (you) 10 1"]
      expect_whole_scores(tab)
    }
  })
}

test "on a narrow phone, the desk's warning that no stand-in will cover a day is all in view" {
  play(() => {
    window = Viewport(editor("ed").open_tab("/desk"), (320, 568))
    window.see(css(".status", text: "No stand-in will cover it, so it will have no puzzle."))
    expect_whole(window, ".status")
  })
}

const notices = """
  .status, .alert, .badge, .kicker, .problem, .form-error, .field-error, .autosave:not(:empty),
  dialog, [role=status]:not(.sr-only), [role=alert]:not(.sr-only)
  """

fn expect_whole_notices(tab: BrowserTab, seen: Str) {
  wait(1s)
  expect tab.has_text(css("body"), seen)
  for width in [320, 390, 700] { expect_whole(Viewport(tab, (width, 800)), notices) }
}

// Every name, and every word of the puzzle, is as wide as it can be.
test "from 320 pixels up, the notices on each screen are whole" {
  set_time_limit(5m)
  play(() => {
    (theme, name) = (largest_theme("W"), "W".repeat(100))
    ((ed, ed_id), admin) = (invited("ed", :editor), signed_in("admin"))
    _ = ed.send(Server.account.rename(Edit.of("ed", name)))
    ed.send(Server.rotation.put_in(ed.send(Server.themes.add(Outline {
      theme,
      difficulty: :gentle,
    }))))

    wait(24h)
    ed.send(Server.desk.schedule(Recipe { ..vet_recipe(3), theme }))

    tab = ed.open_tab("/desk")
    expect_whole_notices(tab, "A stand-in will cover it.")
    tab.click("Withdraw Mar 3")
    expect_whole_notices(tab, "It will be deleted")
    tab.visit("/puzzles")
    expect_whole_notices(tab, "Not started")
    tab.visit("/puzzles/2027-03-02")
    tab.click("Next deduction")
    expect_whole_notices(tab, "You set this puzzle")

    tab.visit("/desk/puzzles/2027-03-03")
    expect_whole_notices(tab, "One answer, and no guessing")
    tab.type("Title", "V".repeat(60))
    tab.type("Wording for list 2", "{"W".repeat(35)}n't _")
    tab.click("Save")
    expect_whole_notices(tab, "Reverse")
    tab.click("Confirm")
    expect_whole_notices(tab, "Say it positively")
    expect_whole_notices(ed.open_tab("/desk/puzzles/2027-03-03"), "You typed this in another tab")

    tab.visit("/account")
    tab.type("Name on the scoreboards", name + "W")
    tab.click("Change name")
    expect_whole_notices(tab, "Enter a name of up to 100 characters.")
    tab.type("Name on the scoreboards", "V".repeat(100))
    tab.click("Change name")
    expect_whole_notices(tab, "Your name has been changed.")

    admin.send(Server.people.set_disabled(ed_id, true))
    wait(5s)
    expect_whole_notices(tab, "Your session has ended.")
    office = admin.open_tab("/desk")
    expect_whole_notices(office, "Passed over")
    office.click("Take out number 1")
    expect_whole_notices(office, "Only they can put it back.")
  })
}
