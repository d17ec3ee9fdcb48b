// What each rule on the saved data means, in the order in which `State.rules` lists them.
//
// Some of these open any puzzle, theme or grid, so the claim in main.stet limits who may call them.
import time { Date }
import server/members { Members }
import server/private_rows { Reader }
import ./attempt { Attempt }
import ./logic/riddle { Riddle }
import ./roles { Role }
import ./state { Solve, State, ThemeKey }

// ## Names

pub fn only_staff_name_others(before: State, after: State, user_id: Str, role: Int) -> Bool {
  after.names.all_changes(before.names, (id, _, _) => id == user_id) or role >= Role.editor.rank()
}

// This is about giving an account a name. One is only removed when its invitation is withdrawn.
pub fn names_go_by_rank(
  before: State,
  after: State,
  accounts: Members,
  user_id: Str,
  role: Int,
) -> Bool {
  after.names.all_changes(before.names, (id, _, name) => {
    member = accounts.get(id) else return true
    name is none or id == user_id or member.role < role or role >= Role.admin.rank()
  })
}

// ## Puzzles and stand-ins

// An admin may also withdraw someone else's puzzle. Stand-ins have a rule of their own.
pub fn editors_keep_to_their_own(before: State, after: State, user_id: Str, role: Int) -> Bool {
  all_changed_dates(before, after, date => {
    if new_stand_in(before, after, date) is not none { return true }
    was_own = (before.calendar.get(date)?.editor_id else user_id) == user_id
    role >= Role.editor.rank() and match after.calendar.get(date) {
      some(slot) =>
        was_own and slot.editor_id == user_id and after.puzzles.get(date)?.owner == user_id
      none => (was_own or role >= Role.admin.rank()) and not after.puzzles.has(date)
    }
  })
}

pub fn stand_ins_are_queued_themes(before: State, after: State) -> Bool {
  after.calendar.all_changes(before.calendar, (date, _, slot) => {
    slot?.stand_in is none or is_from_rotation(before, after, date)
  })
}

// The date's new stand-in has the words and difficulty of a theme that was in the rotation.
pub fn is_from_rotation(before: State, after: State, date: Date) -> Bool {
  key = new_stand_in(before, after, date) else return false
  editor = private_rows.read_as(key.0)
  (some(stored_theme), some(stored_puzzle)) =
    (before.themes.get(key), after.puzzles.get(date)) else return false
  (some(kept), some(puzzle)) =
    (stored_theme.read(editor), stored_puzzle.read(editor)) else return false
  before.listings.get(key)?.place is not none
    and puzzle.theme == kept.theme
    and puzzle.difficulty == kept.difficulty
}

// The theme that this change has stand in on that date. That takes a free date, which the same
// change begins.
fn new_stand_in(before: State, after: State, date: Date) -> ThemeKey? {
  is_begun = before.today is some(last) and last < date and after.today == date
  if not is_begun or before.calendar.has(date) { return none }
  slot = try after.calendar.get(date)
  (slot.editor_id, try slot.stand_in)
}

pub fn open_puzzles_stay(before: State, after: State, now: Moment) -> Bool {
  all_changed_dates(before, after, date => not has_opened(before, date, now))
}

// This doesn't ask the clock, which can be set back.
pub fn played_puzzles_stay(before: State, after: State) -> Bool {
  all_changed_dates(before, after, date => {
    not before.calendar.has(date) or before.attempts.count_under(date) == 0
  })
}

// ## Themes

pub fn themes_are_their_own(before: State, after: State, user_id: Str, role: Int) -> Bool {
  words_are_own = after.themes.all_changes(before.themes, (key, _, theme) => {
    role >= Role.editor.rank() and key.0 == user_id and (theme?.owner else user_id) == user_id
  })

  words_are_own and after.listings.all_changes(before.listings, (key, was, now) => {
    (was is none) == (now is none) or (role >= Role.editor.rank() and key.0 == user_id)
  })
}

pub fn places_are_kept(before: State, after: State, user_id: Str, role: Int) -> Bool {
  after.listings.all_changes(before.listings, (key, was, now) => {
    is_own = role >= Role.editor.rank() and key.0 == user_id
    match (was?.place, now?.place) {
      (none, some(_)) => is_own
      (some(_), none) => is_own or role >= Role.admin.rank()
      (old_place, new_place) => old_place == new_place
        or (after.today is some(date) and new_stand_in(before, after, date) == key)
    }
  })
}

// ## Grids and scores

pub fn players_keep_to_their_own(before: State, after: State, user_id: Str, now: Moment) -> Bool {
  after.attempts.all_changes(before.attempts, (key, _, attempt) => {
    (date, player_id) = key
    player_id == user_id and attempt?.owner == user_id and has_opened(before, date, now)
  })
}

pub fn all_hints_are_counted(before: State, after: State, user_id: Str) -> Bool {
  all_attempt_changes(before, after, user_id, (_, was, now) => hints_are_counted(was, now))
}

// A new hint is for the marks as they were saved, which the last hint wasn't. A hint that's been
// paid for is never just dropped, or asking again would cost another.
pub fn hints_are_counted(was: Attempt, now: Attempt) -> Bool {
  if now.last_hint == was.last_hint or replaces_needless_deduction(was, now) {
    return now.hints == was.hints
  }

  now.hints == was.hints + 1 and now.last_hint?.grid == was.grid and was.last_hint?.grid != was.grid
}

// See `Attempt.has_needless_deduction`. Both hints have to be for the saved marks.
fn replaces_needless_deduction(was: Attempt, now: Attempt) -> Bool {
  (some(earlier), some(later)) = (was.last_hint, now.last_hint) else return false
  earlier.hint is :deduction(_)
    and later.hint is :ready
    and earlier.grid == was.grid
    and later.grid == was.grid
}

pub fn all_answers_are_counted(before: State, after: State, user_id: Str) -> Bool {
  all_attempt_changes(before, after, user_id, (date, was, now) => {
    riddle_on(after, date) is some(riddle) and answers_are_counted(was, now, riddle)
  })
}

// A new answer is judged by the clues, and nothing else ends a game or counts as a wrong answer.
fn answers_are_counted(was: Attempt, now: Attempt, riddle: Riddle) -> Bool {
  if now.last_answer == was.last_answer and not now.is_solved {
    return now.wrong_answers == was.wrong_answers
  }

  answer = now.last_answer else return false
  is_repeat = was.last_answer is some(last) and last.is_same_answer(answer, riddle.shape)
  answer.is_one_to_one(riddle.shape)
    and now.is_solved == riddle.accepts(answer)
    and now.wrong_answers == was.wrong_answers + (if now.is_solved or is_repeat { 0 } else { 1 })
}

pub fn solves_are_final(before: State, after: State, user_id: Str) -> Bool {
  all_attempt_changes(before, after, user_id, (_, was, _) => not was.is_solved)
    and after.solves.all_old_rows(before.solves, _ => false)
}

pub fn scores_are_earned(before: State, after: State, user_id: Str) -> Bool {
  player = private_rows.read_as(user_id)
  after.solves.all_changes(before.solves, (key, _, solve) => {
    riddle = riddle_on(after, key.0) else return false
    solve is some(score) and is_earned(after, key, score, riddle, player)
  })
}

// A score matches a finished attempt with the right answer, by someone other than the editor.
fn is_earned(
  state: State,
  key: (Date, Text),
  solve: Solve,
  riddle: Riddle,
  player: Reader,
) -> Bool {
  (date, player_id) = key
  stored = state.attempts.get(key) else return false
  attempt = stored.read(player) else return false
  attempt.is_solved
    and attempt.last_answer is some(answer)
    and riddle.accepts(answer)
    and (solve.hints, solve.wrong_answers) == (attempt.hints, attempt.wrong_answers)
    and state.calendar.get(date)?.editor_id != player_id
}

pub fn solvers_are_scored(before: State, after: State, user_id: Str, now: Moment) -> Bool {
  all_attempt_changes(before, after, user_id, (date, _, attempt) => {
    is_editor = after.calendar.get(date)?.editor_id == user_id
    not attempt.is_solved or is_editor or after.solves.get((date, user_id))?.at == now
  })
}

// ## What several rules use

// Tests how each of a player's attempts has changed. One that's new is compared with a blank one.
fn all_attempt_changes(
  before: State,
  after: State,
  user_id: Str,
  rule: pure fn(Date, Attempt, Attempt) -> Bool,
) -> Bool {
  player = private_rows.read_as(user_id)
  after.attempts.all_changes(before.attempts, (key, was, now) => {
    rule(key.0, was?.read(player) else Attempt {}, now?.read(player) else Attempt {})
  })
}

fn all_changed_dates(before: State, after: State, rule: pure fn(Date) -> Bool) -> Bool {
  after.calendar.all_changes(before.calendar, (date, _, _) => rule(date))
    and after.puzzles.all_changes(before.puzzles, (date, _, _) => rule(date))
}

fn has_opened(state: State, date: Date, now: Moment) -> Bool {
  state.calendar.get(date) is some(slot) and slot.opens_at <= now
}

fn riddle_on(state: State, date: Date) -> Frozen<Riddle>? {
  stored = try state.puzzles.get(date)
  stored.read(private_rows.read_as(stored.owner))?.riddle
}
