// Who may see and do what. Queries and mutations get their rows from these functions, and don't
// test the user themselves. Each `check_…` fails unless something is allowed. A function that gets
// a row fails too, unless its name has an `if`, when it returns none.
import calls
import time { Date }
import server/backend { ServerZone, Staff, Tx, User }
import server/members { Member, Members }
import server/private_rows { Private }
import ./attempt { Attempt }
import ./roles { Role }
import ./state { KeptTheme, Puzzle, Slot, State, ThemeKey }

pub fn read_if_own<T>(user: User, stored: Private<T>) -> read T? {
  from stored

  claim if result is not none { stored.owner == user.id }

  stored.read(private_rows.read_as(user.id))
}

// ## Players

// The saved time alone won't do, since it's too early if the time zone has moved west since.
pub fn is_open(date: Date, slot: Slot, now: Moment, zone: ServerZone) -> Bool {
  date <= zone.to_local(now).date and slot.opens_at <= now
}

// A puzzle that's still to come gets the same refusal as a date that has none.
pub fn open_puzzle(db: State, now: Moment, zone: ServerZone, date: Date) -> Puzzle {
  claim succeeds
    == (db.puzzles.has(date)
      and db.calendar.get(date) is some(slot)
      and date <= zone.to_local(now).date
      and slot.opens_at <= now)

  if db.calendar.get(date) is some(slot)
      and is_open(date, slot, now, zone)
      and db.puzzles.get(date) is some(stored) {
    return stored.read(private_rows.read_as(stored.owner)) else panic("that's its owner")
  }

  fail calls.not_found("No puzzle has opened for that date.")
}

pub fn attempt_if_begun(db: State, user: User, date: Date) -> Attempt? {
  stored = try db.attempts.get((date, user.id))
  read_if_own(user, stored) else panic("an attempt is filed under its own player")
}

// For whatever would give the answer away.
pub fn solved_puzzle(db: State, user: User, now: Moment, zone: ServerZone, date: Date) -> Puzzle {
  puzzle = open_puzzle(db, now, zone, date)
  if attempt_if_begun(db, user, date)?.is_solved != true {
    fail calls.forbidden("Solve the puzzle first.")
  }

  puzzle
}

pub fn has_set_puzzle(db: State, user_id: Str, date: Date) -> Bool {
  db.calendar.get(date)?.editor_id == user_id
}

// A puzzle's editor has seen its answer, so they play only for practice.
pub fn may_score(db: State, player_id: Str, date: Date) -> Bool {
  not has_set_puzzle(db, player_id, date)
}

// The dates whose puzzles have opened, newest first.
pub fn open_dates(db: State, now: Moment, zone: ServerZone) -> List<Date> {
  db.calendar.all().reversed().to_list().filter_map(((date, slot)) => {
    if is_open(date, slot, now, zone) { some(date) } else { none }
  })
}

// ## Editors

pub type DeskAction = revise | withdraw

// Returns why an editor may not do that to a puzzle, or none if they may. The desk asks this too,
// so the page offers only what the server would allow.
pub fn desk_refusal(
  editor_id: Str,
  role: Int,
  now: Moment,
  slot: Slot,
  action: DeskAction,
) -> Str? {
  desk_rules(
    action,
    is_open: slot.opens_at <= now,
    is_own: slot.editor_id == editor_id,
    is_admin: role >= Role.admin.rank(),
  )
}

const too_late = "That puzzle has opened, so it can't be changed."

table desk_rules(action: DeskAction, is_open: Bool, is_own: Bool, is_admin: Bool) -> Str? {
  _         | true | _    | _    => too_late
  _         | _    | true | _    => none
  :withdraw | _    | _    | true => none
  _         | _    | _    | _    => "That's another editor's puzzle."
}

pub fn check_desk_action(db: State, tx: Tx, date: Date, action: DeskAction) {
  slot = db.calendar.get(date) else fail calls.not_found("That puzzle has been moved or withdrawn.")
  if desk_refusal(tx.user_id, tx.role, tx.now, slot, action) is some(reason) {
    fail calls.forbidden(reason)
  }

  // The clock may have been set back since it opened.
  if db.attempts.count_under(date) != 0 { fail calls.forbidden(too_late) }
}

// Someone else's puzzle gets the same refusal as a date that has none.
pub fn own_puzzle(db: State, editor: Staff, date: Date) -> Puzzle {
  puzzle_if_own(db, editor, date) else fail calls.not_found("You have no puzzle on that date.")
}

pub fn puzzle_if_own(db: State, editor: Staff, date: Date) -> Puzzle? {
  stored = try db.puzzles.get(date)
  read_if_own(User.of_staff(editor), stored)
}

// Someone else's theme gets the same refusal as one that has gone.
pub fn own_theme(db: State, editor: Staff, id: Str) -> KeptTheme {
  theme_if_own(db, editor, (editor.id, id)) else fail calls.not_found("You have no such theme.")
}

pub fn theme_if_own(db: State, editor: Staff, key: ThemeKey) -> KeptTheme? {
  user = User.of_staff(editor)
  if key.0 != user.id { return none }
  stored = try db.themes.get(key)
  read_if_own(user, stored)
}

pub fn may_take_out(user_id: Str, role: Int, editor_id: Str) -> Bool {
  user_id == editor_id or role >= Role.admin.rank()
}

// Otherwise that editor's themes are passed over.
pub fn may_stand_in(accounts: Members, editor_id: Str) -> Bool {
  accounts.get(editor_id) is some(member)
    and not member.disabled
    and member.role >= Role.editor.rank()
}

// ## People

// Whether staff may change that account. It's the rule by which Stet lets them disable one.
pub fn may_manage(staff_id: Str, role: Int, member: Member) -> Bool {
  member.role < role
    or (member.role == role and role >= Role.admin.rank() and member.id != staff_id)
}

pub fn check_manages(tx: Tx, id: Str) {
  member = tx.members.get(id) else fail calls.not_found("That account has been deleted.")
  if not may_manage(tx.user_id, tx.role, member) {
    fail calls.forbidden("You aren't allowed to do that.")
  }
}
