// Who may see and do what. Queries and mutations get their rows from these functions, and don't
// test the user themselves.
import calls
import time { Date }
import server/backend { Staff, Tx, User }
import server/private_rows { Private }
import ./state { Puzzle, Slot, State }

// Returns none if the row is someone else's.
pub fn own<T>(user: User, stored: Private<T>) -> read T? {
  from stored

  claim if result is not none { stored.owner == user.id }

  stored.read(private_rows.read_as(user.id))
}

// ## Players

// A puzzle that's still to come gets the same refusal as a date that has none.
pub fn open_puzzle(db: State, now: Moment, date: Date) -> Puzzle {
  claim succeeds
    == (db.puzzles.has(date) and db.calendar.get(date) is some(slot) and slot.opens_at <= now)

  if db.calendar.get(date) is some(slot)
      and slot.opens_at <= now
      and db.puzzles.get(date) is some(stored) {
    return stored.read(private_rows.read_as(stored.owner)) else panic("that's its owner")
  }

  fail calls.not_found("No puzzle has opened for that date.")
}

// The dates whose puzzles have opened, newest first.
pub fn open_dates(db: State, now: Moment) -> List<Date> {
  db.calendar.all().reversed().to_list().filter_map(((date, slot)) => {
    if slot.opens_at <= now { some(date) } else { none }
  })
}
