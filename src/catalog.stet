// The puzzles that there are to play, and how far the player has got with each.
import time { Date }
import server/backend { Now, ServerZone, User }
import /share/difficulty { Difficulty }
import /share/theme { Theme }
import ./access
import ./attempt { Attempt }
import ./state { Puzzle, State }

const page_size = 12

pub type Status = unplayed | started | solved(hints: Int)

pub data Card { key date: Date, theme: Theme, difficulty: Difficulty, solvers: Int, status: Status }

// `older` is what to pass as `before` for the next page, if there is one.
pub data Shelf { today: Date, cards: List<Card>, older: Date? }

// Newest first.
export query list(user: User, db: State, now: Now, zone: ServerZone, before: Date?) -> Shelf {
  var dates = access.open_dates(db, now, zone)
  if before is some(limit) { dates.retain(date => date < limit) }
  older = if dates.size > page_size { some(dates[page_size - 1]) } else { none }
  dates.truncate(page_size)
  Shelf {
    today: zone.to_local(now).date,
    cards: dates.map(date => card(db, user, now, zone, date)),
    older,
  }
}

// This panics where it might fail, since privacy.stet's proof can't follow a `map` that fails.
fn card(db: State, user: User, now: Moment, zone: ServerZone, date: Date) -> Card {
  Puzzle { theme, difficulty, .. } = access.open_puzzle(db, now, zone, date) catch _ {
    panic("only open puzzles are listed")
  }

  status = status_of(access.attempt_if_begun(db, user, date))
  Card { date, theme, difficulty, solvers: db.solves.count_under(date), status }
}

fn status_of(saved: Attempt?) -> Status {
  attempt = saved else return :unplayed
  if attempt.is_solved { :solved(attempt.hints) } else { :started }
}
