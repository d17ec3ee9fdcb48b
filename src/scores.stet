// Each puzzle's scoreboard, and the standings over all recent puzzles.
import time { Date }
import server/backend { Now, ServerZone, User }
import /share/score_rows { Score, Standing, standings_days }
import ./access
import ./account
import ./state { Solve, State }

// Fewest hints and wrong answers first. Those who tie share a place, and are listed as they
// finished.
export query for_puzzle(user: User, db: State, date: Date) -> List<Score> {
  var scores = db.solves.all().under(date).to_list().map(((key, solve)) => {
    (id, Solve { hints, wrong_answers, at, is_late }) = (key.1, solve)
    Score {
      id,
      name: account.name_of(db, id),
      is_me: id == user.id,
      hints,
      wrong_answers,
      at,
      is_late,
    }
  })

  scores.sort_by(score => (cost(score), score.at))
  for index, place in places(scores.map(score => cost(score))) { scores[index].place = place }
  scores
}

fn cost(score: Score) -> Int { score.hints + score.wrong_answers }

// Most puzzles solved first, and then fewest hints and wrong answers.
export query standings(user: User, db: State, now: Now, zone: ServerZone) -> List<Standing> {
  (today, dates) = (zone.to_local(now).date, access.open_dates(db, now, zone))
  var rows = recent_solves(db, today).map((id, solves) => Standing {
    id,
    name: account.name_of(db, id),
    is_me: id == user.id,
    solved: solves.size,
    hints: solves.sum(solve => solve.hints),
    wrong_answers: solves.sum(solve => solve.wrong_answers),
    streak: streak(db, id, dates, today),
  })

  rows.sort_by(row => (merit(row), row.name[..]))
  for index, place in places(rows.map(row => merit(row))) { rows[index].place = place }
  rows
}

fn merit(row: Standing) -> (Int, Int) { (-row.solved, row.hints + row.wrong_answers) }

// By player.
fn recent_solves(db: State, today: Date) -> Map<Text, List<Solve>> {
  first_day = today.plus_days(1 - standings_days) else today
  var by_player = Map<Text, List<Solve>>()
  for row in db.solves.all().from(first_day) {
    by_player.get_or_insert(row.key().1, []).push(row.value())
  }

  by_player
}

// How many puzzles in a row they've solved on the day. It isn't broken by a day without a puzzle,
// by one that they set, or by today's before the day is over.
fn streak(db: State, player_id: Str, newest_first: [Date], today: Date) -> Int {
  var length = 0
  for date in newest_first {
    if db.solves.get((date, player_id))?.is_late == false {
      length += 1
    } else if date != today and not access.has_set_puzzle(db, player_id, date) {
      break
    }
  }

  length
}

// Numbers sorted results as a race does, so that a tie for first is followed by third.
fn places<T: Equal>(results: [T]) -> List<Int> {
  var numbers = List<Int>()
  for index, entry in results {
    is_tied = index > 0 and results[index - 1] == entry
    numbers.push(if is_tied { numbers[index - 1] } else { index + 1 })
  }

  numbers
}

expect places([0, 0, 1, 4, 4]) == [1, 1, 3, 4, 4]
