import server/scenarios { wait }
import ./desk
import ./main { play }
import ./playing
import ./testing/accounts { editor, joined, signed_in }
import ./testing/players { solve_vet_puzzle, streak_of }
import ./testing/puzzles { march, set_puzzles, vet_recipe }

with scenarios

test "a scoreboard ranks its solvers, and leaves out its editor and those still at work" {
  play(() => {
    ed = set_puzzles([1])
    solve_vet_puzzle(joined("ann"), 1, hints: 2)
    solve_vet_puzzle(joined("cy"), 1, misses_once: true)
    solve_vet_puzzle(joined("bo"), 1, hints: 1)
    solve_vet_puzzle(ed, 1)
    joined("di").send(Server.playing.take_hint(march(1)))
    board = ed.send(Server.scores.for_puzzle(march(1)))
    expect board.map(row => "{row.place} {row.name} {row.hints} {row.wrong_answers}")
      == ["1 cy 0 1", "1 bo 1 0", "3 ann 2 0"]
  })
}

test "a streak skips empty days and one's own puzzles, and a late solve doesn't mend it" {
  play(() => {
    (_, eve) = (set_puzzles([1, 4, 5, 6]), editor("eve"))
    eve.send(Server.desk.schedule(vet_recipe(3)))
    solve_vet_puzzle(eve, 1)
    wait(72h)
    expect streak_of(eve) == 1
    solve_vet_puzzle(eve, 4)
    expect streak_of(eve) == 2
    wait(48h)
    solve_vet_puzzle(eve, 5)
    expect streak_of(eve) == 0
    expect eve.send(Server.scores.for_puzzle(march(5)))[0].is_late
  })
}

test "a puzzle counts in the standings for thirty days" {
  play(() => {
    _ = set_puzzles([1])
    solve_vet_puzzle(joined("ann"), 1)
    wait(24h * 29)
    expect signed_in("ann").send(Server.scores.standings()).size == 1
    wait(24h)
    expect signed_in("ann").send(Server.scores.standings()).is_empty()
  })
}
