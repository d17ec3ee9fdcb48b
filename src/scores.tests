import server/scenarios { TestClient, wait }
import ./desk
import ./main { play }
import ./playing { near_miss, pet_mark }
import ./testing/accounts { editor, joined, signed_in }
import ./testing/puzzles { march, set_puzzles, vet_answer, vet_recipe }

with scenarios

// Solves one of the puzzles from `set_puzzles`, with up to three hints.
pub fn solve(player: TestClient, day: Int, hints: Int = 0, misses_once: Bool = false) {
  (date, answer) = (march(day), vet_answer(signed_in("admin"), day))
  for pet in 0..hints {
    player.send(Server.playing.mark(date, pet_mark(pet, false)))
    player.send(Server.playing.take_hint(date))
  }

  if misses_once { player.send(Server.playing.submit(date, near_miss(answer))) }
  player.send(Server.playing.submit(date, answer))
}

pub fn streak_of(player: TestClient) -> Int? {
  player.send(Server.scores.standings()).first_where(row => row.is_me)?.streak
}

test "a scoreboard ranks its solvers, and leaves out its editor and those still at work" {
  play(() => {
    ed = set_puzzles([1])
    solve(joined("ann"), 1, hints: 2)
    solve(joined("cy"), 1, misses_once: true)
    solve(joined("bo"), 1, hints: 1)
    solve(ed, 1)
    joined("di").send(Server.playing.take_hint(march(1)))
    board = ed.send(Server.scores.for_puzzle(march(1)))
    expect board.map(row => "{row.place} {row.name} {row.hints} {row.wrong_answers}")
      == ["1 cy 0 1", "1 bo 1 0", "3 ann 2 0"]
  })
}

test "a streak skips empty days and one's own puzzles, and a late solve doesn't mend it" {
  play(() => {
    (_, eve) = (set_puzzles([1, 4, 5, 6]), editor("eve"))
    eve.send(Server.desk.schedule(vet_recipe(3)))
    solve(eve, 1)
    wait(72h)
    expect streak_of(eve) == 1
    solve(eve, 4)
    expect streak_of(eve) == 2
    wait(48h)
    solve(eve, 5)
    expect streak_of(eve) == 0
    expect eve.send(Server.scores.for_puzzle(march(5)))[0].is_late
  })
}

test "a puzzle counts in the standings for thirty days" {
  play(() => {
    _ = set_puzzles([1])
    solve(joined("ann"), 1)
    wait(24h * 29)
    expect signed_in("ann").send(Server.scores.standings()).size == 1
    wait(24h)
    expect signed_in("ann").send(Server.scores.standings()).is_empty()
  })
}
