// Tests the server against a plain model of playing and scoring, which is written from NOTES.md.
import tasks
import server/scenarios { TestClient, move_clock }
import /share/matching { Matching }
import ./desk
import ./main { play }
import ./playing
import ./scores
import ./testing/accounts { editor, joined }
import ./testing/players { pet_mark, progress_of }
import ./testing/puzzles { march, set_puzzles, vet_answer, vet_recipe }

with scenarios

// With only two, a player often comes back to the same marks or the same wrong answer.
type Pet = cat | dog
type Move = mark(Pet, Bool?) | take_hint | miss(Pet) | solve

data Game {
  marks: List<Bool?> = [none, none],
  hinted_marks: List<Bool?>? = none,
  hints: Int = 0,
  last_miss: Pet? = none,
  misses: Int = 0,
  is_solved: Bool = false,
}

// Returns whether the move is allowed.
fn Game.make(edit self, move: Move) -> Bool {
  if @is_solved { return false }
  match move {
    :mark(pet, mark) => @marks[Int(pet)] = mark
    :take_hint => {
      if @hinted_marks != @marks { @hints += 1 }
      @hinted_marks = @marks
    }
    :miss(pet) => {
      if @last_miss != pet { @misses += 1 }
      @last_miss = pet
    }
    :solve => @is_solved = true
  }

  true
}

// Returns whether the server allows it. Any refusal but the expected one fails the test.
fn send_move(player: TestClient, day: Int, move: Move, take answer: Matching) -> Bool {
  if move is :miss(pet) { answer.owners[1].swap(Int(pet), 2) }
  reply = player.post_call(match move {
    :mark(pet, mark) => Server.playing.mark(march(day), pet_mark(Int(pet), mark))
    :take_hint => Server.playing.take_hint(march(day))
    :miss(_) | :solve => Server.playing.submit(march(day), answer)
  })

  expect reply.status() == 200 or reply.contains("You've already solved this puzzle.")
  reply.status() == 200
}

fn shows(player: TestClient, day: Int, game: Game) -> Bool {
  progress = progress_of(player, day)
  (progress.hints, progress.wrong_answers, progress.is_solved)
    == (game.hints, game.misses, game.is_solved)
}

test "moves that three devices send at once cost what they would in some order" (moves: [Move; 3]) {
  play(() => {
    (answer, ann) = (vet_answer(set_puzzles([1])), joined("ann"))
    allowed = simulate(only: [], () => tasks.map_index(3, i => send_move(ann, 1, moves[i], answer)))
    board = ann.send(Server.scores.for_puzzle(march(1))).map(row => (row.hints, row.wrong_answers))
    orders = [[0, 1, 2], [0, 2, 1], [1, 0, 2], [1, 2, 0], [2, 0, 1], [2, 1, 0]]
    expect orders.any(order => {
      var game = Game {}
      for i in order {
        if game.make(moves[i]) != allowed[i] { return false }
      }

      shows(ann, 1, game) and board == if game.is_solved { [(game.hints, game.misses)] } else { [] }
    })
  })
}

// ## Scores over several days

// Ed sets these puzzles, and Eve sets one. March 4 has none.
const eds_days: List<Int> = [1, 3, 5]
const eves_day = 2

type Person = ann | bo | eve

// Half of all visits end in a solve, so that there are streaks and ties.
data Visit { person: Person, is_for_yesterday: Bool, moves: Moves, solves: Bool }
type Moves = List<Move> where it.size <= 4
type Visits = List<Visit> where it.size <= 5

data Solved { person: Person, day: Int, hints: Int, misses: Int, is_late: Bool }

fn has_puzzle(day: Int) -> Bool { eds_days.has(day) or day == eves_day }

fn cost(row: Solved) -> Int { row.hints + row.misses }

// `solved` is in the order in which they finished.
fn plain_board(solved: [Solved], day: Int) -> List<Text> {
  rows = solved.filter(row => row.day == day)
  rows.sorted_by(row => cost(row)).map(row => {
    place = 1 + rows.count(other => cost(other) < cost(row))
    "{place} {row.person.name} {row.hints} {row.misses} {row.is_late}"
  })
}

fn plain_standings(solved: [Solved], today: Int) -> List<Text> {
  records = Person.all
    .map(person => solved.filter(row => row.person == person))
    .filter(rows => not rows.is_empty())
  lines = records.map(own => {
    place = 1 + records.count(
      other => other.size > own.size or (other.size == own.size and other.sum(cost) < own.sum(cost))
    )
    totals = "{own.size} {own.sum(row => row.hints)} {own.sum(row => row.misses)}"
    "{place} {own[0].person.name} {totals} {plain_streak(own, today)}"
  })

  lines.sorted()
}

fn plain_streak(own: [Solved], today: Int) -> Int {
  var length = 0
  for day in 1..=today {
    is_excused = not has_puzzle(day) or day == today or (day == eves_day and own[0].person is :eve)
    if own.any(row => row.day == day and not row.is_late) {
      length += 1
    } else if not is_excused {
      length = 0
    }
  }

  length
}

fn board_of(viewer: TestClient, day: Int) -> List<Text> {
  rows = viewer.send(Server.scores.for_puzzle(march(day)))
  rows.map(row => "{row.place} {row.name} {row.hints} {row.wrong_answers} {row.is_late}")
}

fn standings_of(viewer: TestClient) -> List<Text> {
  rows = viewer.send(Server.scores.standings())
  rows.map(
    row => "{row.place} {row.name} {row.solved} {row.hints} {row.wrong_answers} {row.streak}"
  )
}

test "five days of play give the model's counts, scoreboards and standings" (days: [Visits; 5]) {
  play(() => {
    (ed, players) = (set_puzzles(eds_days), [joined("ann"), joined("bo"), editor("eve")])
    players[Int(Person.eve)].send(Server.desk.schedule(vet_recipe(eves_day)))
    answers = List.filled_by(days.size, index => vet_answer(ed, day: index + 1))
    var games = Map<(Person, Int), Game>(), solved = List<Solved>()
    for today in 1..=days.size {
      for visit in days[today - 1] {
        (person, day) = (visit.person, if visit.is_for_yesterday { today - 1 } else { today })
        if not has_puzzle(day) { continue }
        edit game = games.get_or_insert((person, day), Game {})
        for move in moves_of(visit) {
          is_allowed = game.make(move)
          expect send_move(players[Int(person)], day, move, answers[day - 1]) == is_allowed
          expect shows(players[Int(person)], day, game)
          if is_allowed and game.is_solved and not (person is :eve and day == eves_day) {
            solved.push(Solved {
              person,
              day,
              hints: game.hints,
              misses: game.misses,
              is_late: day < today,
            })
          }
        }

        expect board_of(ed, day) == plain_board(solved, day)
      }

      expect standings_of(ed) == plain_standings(solved, today)
      move_clock(24h)
    }
  })
}

fn moves_of(visit: Visit) -> List<Move> {
  if visit.solves { visit.moves + [Move.solve] } else { visit.moves }
}
