// What a player sees of a puzzle, and does to it.
import calls
import time { Date }
import server/backend { Now, ServerZone, Tx, User }
import server/private_rows { Private }
import /share/difficulty { Difficulty }
import /share/grid { Cell, Change, Grid, Shape }
import /share/matching { Matching }
import /share/theme { Theme }
import ./access
import ./account
import ./attempt { Attempt }
import ./logic/hints { Hint, next_hint }
import ./logic/riddle { Riddle }
import ./state { Puzzle, Solve, State }
import ./wording

// A puzzle without its answer, or the seed that would give that away.
pub data Sheet {
  date: Date,
  theme: Theme,
  shape: Shape,
  difficulty: Difficulty,
  editor: Text,
  is_own: Bool,
  clues: List<Text>,
  order_notes: List<Text>,
}

// `given` has the cells that the hint builds on, and `changes` would act on it. `is_ready` is for
// the hint `:ready`. An open page reads these fields by name, so their names have to stay.
pub data Advice {
  text: Text,
  is_warning: Bool = false,
  is_ready: Bool = false,
  clue: Int? = none,
  given: List<Cell> = [],
  changes: List<Change> = [],
}

pub data Progress {
  grid: Grid,
  struck_clues: List<Int>,
  hints: Int,
  advice: Advice?,
  wrong_answers: Int,
  last_answer: Matching?,
  is_solved: Bool,
}

export query sheet(user: User, db: State, now: Now, zone: ServerZone, date: Date) -> Sheet {
  Puzzle { theme, difficulty, riddle, .. } = access.open_puzzle(db, now, zone, date)
  slot = db.calendar.get(date) else panic("an open puzzle is in the calendar")
  Sheet {
    date,
    theme,
    shape: riddle.shape,
    difficulty,
    editor: account.name_of(db, slot.editor_id),
    is_own: access.has_set_puzzle(db, user.id, date),
    clues: riddle.clues.map(clue => wording.clue_text(theme, clue)),
    order_notes: wording.order_notes(theme),
  }
}

export query progress(user: User, db: State, now: Now, zone: ServerZone, date: Date) -> Progress {
  claim if succeeds {
    saved = attempt_of(db, user, date)
    (result.grid, result.hints, result.wrong_answers, result.last_answer, result.is_solved)
      == (saved.grid, saved.hints, saved.wrong_answers, saved.last_answer, saved.is_solved)
  }

  // A player is only told to submit by a hint that they took, and for just the marks that it saw.
  claim if succeeds and result.advice is some(advice) {
    attempt_of(db, user, date).last_hint is some(taken)
      and advice.is_ready == (taken.hint is :ready)
      and if advice.is_ready { taken.grid == result.grid }
  }

  puzzle = access.open_puzzle(db, now, zone, date)
  attempt = access.attempt_if_begun(db, user, date) else Attempt {}
  Progress {
    grid: attempt.grid,
    struck_clues: attempt.struck_clues,
    hints: attempt.hints,
    advice: attempt.standing_hint(puzzle.riddle.shape).map(hint => advice_from(puzzle, hint)),
    wrong_answers: attempt.wrong_answers,
    last_answer: attempt.last_answer,
    is_solved: attempt.is_solved,
  }
}

pub fn advice_from(puzzle: Puzzle, hint: Hint) -> Advice {
  text = wording.hint_text(puzzle.theme, puzzle.riddle.clues, hint)
  match hint {
    :wrong_mark(cell, mark) => Advice {
      text,
      is_warning: true,
      changes: [Change { cell, mark: not mark }],
    }
    :deduction(step) => Advice {
      text,
      clue: if step.reason is :clue(index) { index } else { none },
      given: step.given.map(fact => fact.cell()),
      changes: step.found.map(fact => Change { cell: fact.cell(), mark: fact.is_yes }),
    }
    :ready => Advice { text, is_ready: true }
  }
}

// This takes only the cells that changed, so that marks from two devices add up.
export mutation mark(
  user: User,
  edit db: State,
  edit tx: Tx,
  zone: ServerZone,
  date: Date,
  changes: List<Change>,
) {
  claim succeeds
    == (can_play(old db, user, tx.now, zone, date)
      and riddle_on(old db, date) is some(asked)
      and every change in changes { asked.shape.has_cell(change.cell) })
  claim if succeeds {
    attempt_of(db, user, date).grid.is_after(changes, attempt_of(old db, user, date).grid)
  }

  var (riddle, attempt) = resume(db, user, tx.now, zone, date)
  if not changes.all(change => riddle.shape.has_cell(change.cell)) {
    fail calls.invalid("That cell isn't in this puzzle's grid.")
  }

  attempt.grid.apply(changes)
  save(edit db, user, date, attempt)
}

export mutation strike_clue(
  user: User,
  edit db: State,
  edit tx: Tx,
  zone: ServerZone,
  date: Date,
  clue: Int,
  is_struck: Bool,
) {
  claim if succeeds {
    attempt_of(db, user, date).grid == attempt_of(old db, user, date).grid
  }

  var (riddle, attempt) = resume(db, user, tx.now, zone, date)
  if not (0 <= clue < riddle.clues.size) { fail calls.invalid("This puzzle has no such clue.") }
  attempt.struck_clues.retain(other => other != clue)
  if is_struck { attempt.struck_clues.push(clue) }
  save(edit db, user, date, attempt)
}

export mutation take_hint(user: User, edit db: State, edit tx: Tx, zone: ServerZone, date: Date) {
  claim succeeds == can_play(old db, user, tx.now, zone, date)

  // The hint that's saved is for this player's marks and this date's puzzle.
  claim if succeeds {
    (was, now) = (attempt_of(old db, user, date), attempt_of(db, user, date))
    riddle_on(db, date) is some(asked)
      and now.grid == was.grid
      and if was.last_hint?.grid == was.grid and not was.has_needless_deduction(asked) {
        now == was
      } else {
        now.last_hint?.hint == next_hint(asked, was.grid)
      }
  }

  // It's no answer, right or wrong. Stating that keeps the proof of `State.rules` short.
  claim if succeeds {
    (was, now) = (attempt_of(old db, user, date), attempt_of(db, user, date))
    not now.is_solved
      and now.last_answer == was.last_answer
      and now.wrong_answers == was.wrong_answers
  }

  var (riddle, attempt) = resume(db, user, tx.now, zone, date)
  attempt.take_hint(riddle)
  save(edit db, user, date, attempt)
}

export mutation submit(
  user: User,
  edit db: State,
  edit tx: Tx,
  zone: ServerZone,
  date: Date,
  answer: Matching,
) {
  claim succeeds
    == (can_play(old db, user, tx.now, zone, date)
      and riddle_on(old db, date) is some(asked)
      and answer.is_one_to_one(asked.shape))
  claim if succeeds {
    saved = attempt_of(db, user, date)
    riddle_on(db, date) is some(asked)
      and saved.grid == attempt_of(old db, user, date).grid
      and saved.last_answer == answer
      and saved.is_solved == asked.accepts(answer)
  }

  var (riddle, attempt) = resume(db, user, tx.now, zone, date)
  if not answer.is_one_to_one(riddle.shape) {
    fail calls.invalid("An answer has to use every item exactly once.")
  }

  attempt.submit(riddle, answer)
  if attempt.is_solved and access.may_score(db, user.id, date) {
    Attempt { hints, wrong_answers, .. } = attempt
    is_late = zone.to_local(tx.now).date > date
    db.solves.insert((date, user.id), Solve { hints, wrong_answers, at: tx.now, is_late })
  }

  save(edit db, user, date, attempt)
}

export query walkthrough(
  user: User,
  db: State,
  now: Now,
  zone: ServerZone,
  date: Date,
) -> List<Text> {
  // It gives the whole answer away, and costs nothing.
  claim if succeeds { attempt_of(db, user, date).is_solved }

  Puzzle { theme, riddle, .. } = access.solved_puzzle(db, user, now, zone, date)
  wording.walkthrough_text(theme, riddle)
}

fn resume(db: State, user: User, now: Moment, zone: ServerZone, date: Date) -> (Riddle, Attempt) {
  puzzle = access.open_puzzle(db, now, zone, date)
  attempt = access.attempt_if_begun(db, user, date) else Attempt {}
  if attempt.is_solved { fail calls.invalid("You've already solved this puzzle.") }
  (puzzle.riddle, attempt)
}

fn save(edit db: State, user: User, date: Date, take attempt: Attempt) {
  db.attempts.put((date, user.id), Private(user.id, attempt))
}

// ## For the claims
// These read the tables for themselves, so that a slip in access.stet can't change a claim too.

spec fn can_play(db: State, user: User, now: Moment, zone: ServerZone, date: Date) -> Bool {
  db.puzzles.has(date)
    and db.calendar.row(date) is some(slot)
    and slot.opens_at <= now
    and date <= zone.to_local(now).date
    and not attempt_of(db, user, date).is_solved
}

spec fn attempt_of(db: State, user: User, date: Date) -> Attempt {
  db.attempts.row((date, user.id))?.read(private_rows.read_as(user.id)) else Attempt {}
}

spec fn riddle_on(db: State, date: Date) -> Frozen<Riddle>? {
  stored = try db.puzzles.row(date)
  stored.read(private_rows.read_as(stored.owner))?.riddle
}
