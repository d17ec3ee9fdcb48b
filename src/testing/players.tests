// Playing in a scene, by calling the server.
import server/scenarios { TestClient }
import /share/grid { Change }
import /share/matching { Matching }
import ../playing { Progress }
import ../scores
import ./accounts { signed_in }
import ./english_reader { Reader }
import ./grids { cell_at }
import ./matchings { all_matchings, near_miss }
import ./puzzles { march, vet_answer }

// Marks whether Ann has one of the pets.
pub fn pet_mark(pet: Int, mark: Bool?) -> List<Change> {
  [Change { cell: cell_at(0, 1, pet), mark }]
}

pub fn progress_of(player: TestClient, day: Int = 1) -> Progress {
  player.send(Server.playing.progress(march(day)))
}

// Solves one of the puzzles from `set_puzzles`, with up to three hints.
pub fn solve_vet_puzzle(player: TestClient, day: Int, hints: Int = 0, misses_once: Bool = false) {
  (date, answer) = (march(day), vet_answer(signed_in("admin"), day))
  for pet in 0..hints {
    player.send(Server.playing.mark(date, pet_mark(pet, false)))
    player.send(Server.playing.take_hint(date))
  }

  if misses_once { player.send(Server.playing.submit(date, near_miss(answer))) }
  player.send(Server.playing.submit(date, answer))
}

// Solves any puzzle that's small enough to try every matching.
pub fn solve_from_clues(player: TestClient, day: Int) {
  player.send(Server.playing.submit(march(day), only_answer(player, day)))
}

// Works it out from the English of the clues, and fails unless there's just one.
pub fn only_answer(player: TestClient, day: Int) -> Matching {
  sheet = player.send(Server.playing.sheet(march(day)))
  reader = Reader(sheet.theme, sheet.order_notes)
  meanings = sheet.clues.map(clue => reader.sentence(clue) else panic("can't read a clue"))
  answers = all_matchings(sheet.shape).filter(world => meanings.all(it => it.holds_in(world)))
  expect answers.size == 1
  answers[0]
}

pub fn streak_of(player: TestClient) -> Int? {
  player.send(Server.scores.standings()).first_where(row => row.is_me)?.streak
}

// The title that a player gets for each day of March, with "-" for no puzzle.
pub fn titles_through(player: TestClient, last_day: Int) -> List<Text> {
  List.filled_by(last_day, index => {
    sheet = player.send(Server.playing.sheet(march(index + 1))) catch e {
      expect e.kind is :not_found
      return "-"
    }

    sheet.theme.title
  })
}
