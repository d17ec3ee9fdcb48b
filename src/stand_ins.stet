// Gives a day that begins with no puzzle one from the rotation.
import time { Date }
import server/backend { ServerZone, Tx }
import server/members { Members }
import server/private_rows { Private }
import server/rules
import /share/matching { Matching }
import ./access
import ./desk
import ./rotation
import ./state { KeptTheme, Listings, Puzzle, Slot, State, ThemeKey, database }

// Looking this often notices a clock that has been set.
const longest_wait = 20s

// Begins today, and then each day at its midnight, until the server stops. If a save fails, the
// router logs that and starts this again.
pub fn watch_the_date() {
  zone = backend.server_zone()
  loop {
    today = zone.to_local(Clock.now()).date
    if database.state().today != today {
      database.change(rules.no_caller(), (db, tx) => begin_day(edit db, edit tx, zone))
    }

    tomorrow = today.plus_days(1) else return
    _ = Timer.sleep(min(zone.start_of_day(tomorrow) - Clock.now(), longest_wait))
  }
}

// Does nothing if today has been begun. A mutation that could change which theme is next calls this
// first, in case it comes just after midnight and before `watch_the_date` has had its turn.
pub fn begin_day(edit db: State, edit tx: Tx, zone: ServerZone) {
  today = zone.to_local(tx.now).date

  // If the clock or the time zone has taken the date back, this one may have passed.
  is_new_day = db.today is some(last) and last < today
  db.today = today
  if not is_new_day or db.calendar.has(today) { return }

  key = next_up(db.listings, tx.members) else return
  (editor_id, id) = key
  stored = db.themes.get(key) else panic("a listed theme is saved")
  kept =
    stored.read(private_rows.read_as(editor_id)) else panic("a theme is filed under its editor")
  puzzle = fresh_puzzle(kept, last_answer(db, id, today))
  db.calendar.put(today, Slot { editor_id, opens_at: zone.start_of_day(today), stand_in: id })
  db.puzzles.put(today, Private(editor_id, puzzle))
  rotation.send_to_back(edit db.listings, key)
}

fn next_up(listings: Listings, accounts: Members) -> ThemeKey? {
  rotation.queue(listings).first_where(key => access.may_stand_in(accounts, key.0))
}

// The answer to that theme's last stand-in, if it has had one.
fn last_answer(db: State, theme_id: Str, today: Date) -> Matching? {
  earlier = db.calendar.all().before(today).to_list()
  (date, _) = try earlier.last_where(((_, slot)) => slot.stand_in == theme_id)
  stored = try db.puzzles.get(date)
  stored.read(private_rows.read_as(stored.owner))?.riddle.answer
}

// Even the smallest theme has six answers, so this seldom takes more than two tries.
fn fresh_puzzle(kept: KeptTheme, stale: Matching?) -> Puzzle {
  loop {
    puzzle = desk.invent_puzzle(kept.theme, kept.difficulty, Random.below(1 << 50))
    if puzzle.riddle.answer != stale { return puzzle }
  }
}
