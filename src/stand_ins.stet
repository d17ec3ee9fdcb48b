// Gives a day that begins with no puzzle one from the rotation.
import tasks
import time { Date }
import server/backend { ServerZone, Tx }
import server/private_rows { Private }
import server/rules as server_rules
import /share/matching { Matching }
import /share/seeds { new_seed }
import ./puzzle_making { invent_puzzle }
import ./queue
import ./rules
import ./state { KeptTheme, Puzzle, Slot, State, ThemeKey, database }

// Looking this often notices a clock that has been set.
const longest_wait = 20s

// Begins today, and then each day at its midnight, until the server stops. If a save fails, the
// router logs that and starts this again.
pub fn watch_the_date() {
  zone = backend.server_zone()
  loop {
    today = zone.to_local(Clock.now()).date
    if database.state().today != today {
      database.change(server_rules.no_caller(), (db, tx) => begin_day(edit db, edit tx, zone))
    }

    tomorrow = today.plus_days(1) else return
    until_midnight = zone.start_of_day(tomorrow) - Clock.now()
    if tasks.sleep(min(until_midnight, longest_wait)) is not :woke { return }
  }
}

// Does nothing if today has been begun. A mutation that could change which theme is next calls this
// first, in case it comes just after midnight and before `watch_the_date` has had its turn.
pub fn begin_day(edit db: State, edit tx: Tx, zone: ServerZone) {
  spec was = old db
  spec date = zone.to_local((old tx).now).date

  // A stand-in is due when a day begins with no puzzle, and with a theme to use.
  spec is_due = was.today is some(last)
    and last < date
    and not was.calendar.has(date)
    and any key: ThemeKey { queue.is_usable(was.listings, (old tx).members, key) }

  // The first such theme then stands in, and that one alone moves in the queue, to the back.
  claim if is_due {
    db.calendar.row(date) is some(slot)
      and slot.stand_in is some(id)
      and slot.opens_at == zone.start_of_day(date)
      and rules.is_from_rotation(was, db, date)
      and queue.is_next(was.listings, tx.members, (slot.editor_id, id))
      and queue.went_to_back(was.listings, db.listings, (slot.editor_id, id))
  } else {
    identical(db, State { ..was, today: date })
  }

  // No puzzle is replaced, no other date is filled, and no theme or account changes.
  claim has_same_puzzles(was, db)
  claim db.calendar.differs_only_at(was.calendar, date)
    and db.puzzles.differs_only_at(was.puzzles, date)
  claim identical(db, State {
    ..was,
    today: date,
    calendar: db.calendar,
    puzzles: db.puzzles,
    listings: db.listings,
  })

  claim identical(tx.members, (old tx).members)

  today = zone.to_local(tx.now).date

  // If the clock or the time zone has taken the date back, this one may have passed.
  is_new_day = db.today is some(last) and last < today
  db.today = today
  if not is_new_day or db.calendar.has(today) { return }

  key = queue.next_up(db.listings, tx.members) else return
  (editor_id, id) = key
  stored = db.themes.get(key) else panic("a listed theme is saved")
  kept =
    stored.read(private_rows.read_as(editor_id)) else panic("a theme is filed under its editor")
  puzzle = fresh_puzzle(kept, last_answer(db, id, today))
  db.calendar.put(today, Slot { editor_id, opens_at: zone.start_of_day(today), stand_in: id })
  db.puzzles.put(today, Private(editor_id, puzzle))
  queue.send_to_back(edit db.listings, key)
  prove db.puzzles.get(today)?.read(private_rows.read_as(editor_id))?.theme == kept.theme
  prove rules.is_from_rotation(old db, db, today)
}

// Each date that had a puzzle still has that very one.
pub spec fn has_same_puzzles(before: State, after: State) -> Bool {
  every date: Date {
    if before.calendar.has(date) {
      after.calendar.row(date) == before.calendar.row(date)
        and identical(after.puzzles.row(date), before.puzzles.row(date))
    }
  }
}

// The answer to that theme's last stand-in, if it has had one.
fn last_answer(db: State, theme_id: Str, today: Date) -> Matching? {
  earlier = db.calendar.all().before(today).to_list()
  (date, _) = try earlier.last_where(((_, slot)) => slot.stand_in == theme_id)
  stored = try db.puzzles.get(date)
  stored.read(private_rows.read_as(stored.owner))?.riddle.answer
}

// Even the smallest theme has six answers, so this seldom takes more than two tries.
fn fresh_puzzle(kept: KeptTheme, stale: Matching?) -> Puzzle {
  claim result.riddle.answer != stale
  claim result.theme == kept.theme and result.difficulty == kept.difficulty

  loop {
    puzzle = invent_puzzle(kept.theme, kept.difficulty, new_seed())
    if puzzle.riddle.answer != stale { return puzzle }
  }
}
