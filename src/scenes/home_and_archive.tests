// Finding a puzzle, on the first screen and in the archive.
import test_tabs { css, open_tab }
import server/scenarios { becomes_true, wait }
import ../main { play }
import ../playing
import ../testing/accounts { join_by_form, joined }
import ../testing/player_screens { score_rows }
import ../testing/players { pet_mark, solve_vet_puzzle }
import ../testing/puzzles { march, set_puzzles }

with scenarios

test "a newcomer is told that there's no puzzle yet, and can sign out" with test_tabs {
  play(() => {
    tab = open_tab("/")
    join_by_form(tab, "ann")
    expect tab.is_visible("There's no puzzle today")
    tab.click("Your menu")
    tab.click("Sign out")
    expect tab.is_visible("Sign in")
  })
}

test "the first screen has today's puzzle, the player's record, and their earlier ones"
    with test_tabs {
  play(() => {
    (_, ann, bo) = (set_puzzles([1, 2, 3, 4, 5]), joined("ann"), joined("bo"))
    solve_vet_puzzle(ann, 1, hints: 3)
    wait(72h)
    for day in [1, 3, 4] { solve_vet_puzzle(bo, day) }
    solve_vet_puzzle(ann, 4, hints: 1)
    ann.send(Server.playing.mark(march(2), pet_mark(0, true)))

    expect bo.open_tab("/").texts(css(".stats dd")) == ["1", "3", "0", "1 of 2"]
    tab = ann.open_tab("/")
    expect tab.is_visible("Thursday, March 4, 2027") and tab.is_visible("Solved with 1 hint")
    expect tab.texts(css(".stats dd")) == ["1", "2", "4", "2 of 2"]
    expect score_rows(tab) == ["1 bo 0 0", "2 ann (you) 1 0"]
    expect tab.texts(css(".cards .badge")) == ["Not started", "In progress", "Solved with 3 hints"]
    expect tab.texts(css(".cards small"))
      == ["Medium · 1 solver", "Medium · 0 solvers", "Medium · 2 solvers"]
    tab.click("See the solution")
    expect tab.address() == "/puzzles/2027-03-04"
  })
}

test "the first screen has just four earlier puzzles, and a ticked clue counts as a start"
    with test_tabs {
  play(() => {
    _ = set_puzzles([1, 2, 3, 4, 5, 6])
    wait(24h * 5)
    ann = joined("ann")
    solve_vet_puzzle(ann, 5)
    tab = ann.open_tab("/puzzles/2027-03-06")
    tab.click("Done with clue 1")
    tab.click("Today")

    expect tab.is_visible("Keep solving")
    expect tab.texts(css(".cards .kicker"))
      == ["Fri, Mar 5, 2027", "Thu, Mar 4, 2027", "Wed, Mar 3, 2027", "Tue, Mar 2, 2027"]
    expect tab.texts(css(".cards .badge"))
      == ["Solved without hints", "Not started", "Not started", "Not started"]
    expect tab.texts(css(".stats dd")) == ["0", "1", "0", "1 of 1"]
  })
}

test "a page that's open at midnight gets the new puzzle" with test_tabs {
  play(() => {
    _ = set_puzzles([2])
    wait(14h + 58m)
    tab = joined("ann").open_tab("/")
    expect tab.is_visible("There's no puzzle today")
    expect becomes_true(3m, () => tab.is_visible("Start solving"))
  })
}

test "the archive's second page starts where the first one ends" with test_tabs {
  play(() => {
    _ = set_puzzles(List.filled_by(14, index => index + 1))
    wait(24h * 12)
    tab = joined("ann").open_tab("/puzzles")
    dates = tab.texts(css(".cards .kicker"))
    expect dates.size == 12 and dates[0] == "Sat, Mar 13, 2027" and dates[11] == "Tue, Mar 2, 2027"
    tab.click("Older puzzles")
    expect tab.texts(css(".cards .kicker")) == ["Mon, Mar 1, 2027"]
    expect not tab.is_visible("Older puzzles")
  })
}
