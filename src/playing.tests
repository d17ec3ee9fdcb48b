import tasks
import server/scenarios { TestClient, anonymous, kill, start, wait }
import /share/matching { Matching }
import ./main { play, play_in }
import ./catalog
import ./desk
import ./testing/accounts { joined, signed_in }
import ./testing/grids { cell_at, grid_of }
import ./testing/matchings { near_miss, renumbered }
import ./testing/players { pet_mark, progress_of }
import ./testing/puzzles { march, set_puzzles, vet_answer, vet_recipe }

with scenarios

test "players get the clues that the editor previewed" {
  play(() => {
    preview = set_puzzles([1]).send(Server.desk.preview(vet_recipe(1)))
    expect joined("ann").send(Server.playing.sheet(march(1))).clues == preview.clues
    expect anonymous().send(Server.playing.sheet(march(1))) fails e and e.kind is :signed_out
  })
}

test "nobody can open or mark a puzzle until its date" {
  play(() => {
    everyone = [set_puzzles([2]), joined("ann"), signed_in("admin")]
    wait(14h + 50m)
    for person in everyone {
      expect person.send(Server.playing.sheet(march(2))) fails e and e.kind is :not_found
      expect person.send(Server.playing.take_hint(march(2))) fails e and e.kind is :not_found
      expect person.send(Server.playing.mark(march(2), pet_mark(0, true))) fails e
        and e.message == "No puzzle has opened for that date."
    }

    wait(10m)
    for person in everyone { _ = person.send(Server.playing.sheet(march(2))) }
  })
}

test "a date begins at midnight in the server's time zone" {
  play_in("JST-9", () => {
    ed = set_puzzles([2])
    wait(5h + 50m)
    expect ed.send(Server.playing.sheet(march(2))) fails e and e.kind is :not_found
    wait(10m)
    _ = ed.send(Server.playing.sheet(march(2)))
    expect ed.send(Server.desk.schedule(vet_recipe(1))) fails e and e.message.contains("has passed")
  })
}

test "a puzzle waits for its date after the server's time zone has moved west" {
  play(() => {
    (_, ann) = (set_puzzles([2]), joined("ann"))
    start(["TZ=PST8"])
    wait(22h + 50m)
    expect ann.send(Server.playing.sheet(march(2))) fails e and e.kind is :not_found
    expect ann.send(Server.catalog.list(none)).cards.is_empty()
    wait(10m)
    _ = ann.send(Server.playing.sheet(march(2)))
  })
}

test "each player's marks are their own, and outlast a crash" {
  play(() => {
    (_, ann, bo) = (set_puzzles([1]), joined("ann"), joined("bo"))
    ann.send(Server.playing.mark(march(1), pet_mark(0, true) + pet_mark(1, false)))
    ann.send(Server.playing.mark(march(1), pet_mark(0, none)))
    ann.send(Server.playing.strike_clue(march(1), 1, true))
    kill()
    start([])
    expect progress_of(ann).grid == grid_of([(cell_at(0, 1, 1), false)])
    expect progress_of(ann).struck_clues == [1]
    expect progress_of(bo).grid == Grid {}
  })
}

test "marks that three devices send at once are all kept" (marks: [Bool; 3]) {
  play(() => {
    (_, ann) = (set_puzzles([1]), joined("ann"))
    simulate(only: [], () => {
      _ = tasks.map_index(
        3,
        pet => ann.post_call(Server.playing.mark(march(1), pet_mark(pet, marks[pet]))),
      )
      expect progress_of(ann).grid
        == grid_of(List.filled_by(3, pet => (cell_at(0, 1, pet), marks[pet])))
    })
  })
}

test "a cell or a clue that the puzzle doesn't have is refused" {
  play(() => {
    ed = set_puzzles([1])
    expect ed.send(Server.playing.mark(march(1), pet_mark(3, true))) fails e
      and e.message == "That cell isn't in this puzzle's grid."
    expect ed.send(Server.playing.strike_clue(march(1), each(-1, 99), true)) fails e
      and e.message == "This puzzle has no such clue."
  })
}

fn anns_pet(ed: TestClient) -> Int { vet_answer(ed).owners[1].find(0) else panic("she has one") }

test "a hint starts from the saved marks, and points out a wrong one" {
  play(() => {
    (pet, ann) = (anns_pet(set_puzzles([1])), joined("ann"))
    ann.send(Server.playing.mark(march(1), pet_mark(pet, false)))
    ann.send(Server.playing.take_hint(march(1)))
    expect progress_of(ann).advice is some(advice)
      and advice.is_warning
      and advice.changes == pet_mark(pet, true)
    ann.send(Server.playing.mark(march(1), pet_mark(pet, none)))
    expect progress_of(ann) is Progress { advice: none, hints: 1, .. }
  })
}

test "a hint is counted once, even if the server crashes or its disk fails" {
  play(() => {
    (_, ann) = (set_puzzles([1]), joined("ann"))
    _ = simulate(() => ann.post_call(Server.playing.take_hint(march(1))))
    ann.send(Server.playing.take_hint(march(1)))
    expect progress_of(ann) is Progress { advice: some(_), hints: 1, .. }
  })
}

test "marking the right answer looks just like marking a wrong one, until a hint is taken" {
  play(() => {
    (answer, has_earlier_hint) = (vet_answer(set_puzzles([1])), each(false, true))

    // Both answers follow that hint, which gives Ann the cat.
    var miss = copy answer
    miss.owners[1].swap(1, 2)
    seen = [("ann", answer), ("bo", miss)].map(((name, marked)) => {
      player = joined(name)
      if has_earlier_hint { player.send(Server.playing.take_hint(march(1))) }
      yeses = Shape { lists: 3, items: 3 }.cells()
        .filter(cell => cell.first.list == 0 and marked.pairs(cell.first, cell.second))
      player.send(Server.playing.mark(march(1), yeses.map(cell => Change { cell, mark: true })))
      Progress { ..progress_of(player), grid: Grid {} }
    })

    expect seen[0] == seen[1]
  })
}

test "a wrong answer counts once, and one that isn't complete doesn't count" {
  play(() => {
    (answer, ann) = (vet_answer(set_puzzles([1])), joined("ann"))
    for _ in 0..2 { ann.send(Server.playing.submit(march(1), near_miss(answer))) }
    expect ann.send(Server.playing.submit(march(1), Matching { owners: [[0, 0, 0]] })) fails e
      and e.message == "An answer has to use every item exactly once."
    expect progress_of(ann) is Progress { wrong_answers: 1, is_solved: false, .. }
  })
}

test "the right answer ends the game, and unlocks the walkthrough" {
  play(() => {
    (answer, ann) = (vet_answer(set_puzzles([1])), joined("ann"))
    expect ann.send(Server.playing.walkthrough(march(1))) fails e
      and e.message == "Solve the puzzle first."
    ann.send(Server.playing.submit(march(1), answer))
    expect progress_of(ann).is_solved
    expect not ann.send(Server.playing.walkthrough(march(1))).is_empty()
    for call in [
      Server.playing.take_hint(march(1)),
      Server.playing.mark(march(1), pet_mark(0, true)),
      Server.playing.submit(march(1), near_miss(answer)),
    ] {
      expect ann.send(call) fails e and e.message == "You've already solved this puzzle."
    }
  })
}

test "a wrong answer is the same one, however its caller numbers the owners" {
  play(() => {
    (miss, ann) = (near_miss(vet_answer(set_puzzles([1]))), joined("ann"))
    ann.send(Server.playing.submit(march(1), miss))
    ann.send(Server.playing.submit(march(1), renumbered(miss)))
    expect progress_of(ann).wrong_answers == 1
  })
}
