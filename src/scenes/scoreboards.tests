// The scoreboards, as the page shows them.
import test_tabs { css }
import server/scenarios { becomes_true, wait }
import ../main { play }
import ../testing/accounts { joined }
import ../testing/player_screens { score_rows, todays_puzzle }
import ../testing/players { solve_vet_puzzle }
import ../testing/puzzles { set_puzzles }

with scenarios

test "a scoreboard fills in as people solve the puzzle" with test_tabs {
  play(() => {
    (_, ann) = (set_puzzles([1]), joined("ann"))
    tab = ann.open_tab(todays_puzzle)
    expect tab.is_visible("Nobody has solved this one yet.")
    solve_vet_puzzle(ann, 1, hints: 2, misses_once: true)
    solve_vet_puzzle(joined("bo"), 1, hints: 1)
    expect becomes_true(5s, () => tab.is_visible("bo"))
    expect score_rows(tab) == ["1 bo 1 0", "2 ann (you) 2 1"]
  })
}

test "the standings add up each player's puzzles" with test_tabs {
  play(() => {
    (_, ann, bo, cy) = (set_puzzles([1, 2]), joined("ann"), joined("bo"), joined("cy"))
    solve_vet_puzzle(ann, 1, hints: 2, misses_once: true)
    solve_vet_puzzle(cy, 1)
    wait(24h)
    solve_vet_puzzle(ann, 2, hints: 1)
    for day in [1, 2] { solve_vet_puzzle(bo, day, hints: day) }
    expect score_rows(cy.open_tab("/standings"))
      == ["1 bo 2 3 0 1", "2 ann 2 3 1 2", "3 cy (you) 1 0 0 1"]
  })
}

test "a player's new name shows on the scoreboards" with test_tabs {
  play(() => {
    (_, ann) = (set_puzzles([1]), joined("ann"))
    solve_vet_puzzle(ann, 1)
    tab = ann.open_tab("/account")
    tab.type("Name on the scoreboards", "Sleuth")
    tab.click("Change name")
    tab.visit(todays_puzzle)
    expect score_rows(tab) == ["1 Sleuth (you) 0 0"]
  })
}

test "a solve after the puzzle's date is marked as late" with test_tabs {
  play(() => {
    (_, ann, bo) = (set_puzzles([1]), joined("ann"), joined("bo"))
    solve_vet_puzzle(ann, 1)
    wait(15h)
    solve_vet_puzzle(bo, 1)
    expect ann.open_tab(todays_puzzle).texts(css("td:has(.badge) .player-name")) == ["bo"]
  })
}
