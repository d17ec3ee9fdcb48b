// Who may see and do what. Queries and mutations get their rows from these functions, and don't
// test the user themselves.
import time { Date }
import ./state { State }

// The dates whose puzzles have opened, newest first.
pub fn open_dates(db: State, now: Moment) -> List<Date> {
  db.calendar.all().reversed().to_list().filter_map(((date, slot)) => {
    if slot.opens_at <= now { some(date) } else { none }
  })
}
