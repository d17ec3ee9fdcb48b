// The editors' desk, where puzzles are previewed, scheduled, revised and withdrawn.
import calls { Edit, Seen }
import fields
import time { Date }
import server/backend { Now, ServerZone, Staff, Tx }
import server/private_rows { Private }
import server/store
import /share/difficulty { Difficulty }
import /share/matching { Matching }
import /share/theme { Theme }
import ./access
import ./account
import ./draws { check_own_draw, has_own_draw, seed_on }
import ./proofreading { proofread }
import ./puzzle_making { invent_puzzle }
import ./state { Puzzle, Slot, State }
import ./wording

// All that an editor decides. The page draws the seed, and draws another when they ask for new
// clues.
pub data Recipe { date: Date, theme: Theme, difficulty: Difficulty, seed: Int }

pub data Preview {
  theme: Theme,
  clues: List<Text>,
  order_notes: List<Text>,
  answer: Matching,
  walkthrough: List<Text>,
}

// A taken date. Only its own editor is told the title.
pub data Booking {
  key date: Date,
  editor: Text,
  title: Text?,
  is_open: Bool,
  is_stand_in: Bool,
  may_revise: Bool,
  may_withdraw: Bool,
}

pub Booking is fields.Fields

// `first_free` may be today, and `next_free` is always later.
pub data Schedule { today: Date, first_free: Date, next_free: Date, bookings: List<Booking> }

export query upcoming(editor: Staff, db: State, now: Now, zone: ServerZone) -> Schedule {
  today = zone.to_local(now).date
  slots = db.calendar.all().from(today).to_list()
  bookings = slots.map(((date, slot)) => booking(db, editor, now, zone, date, slot))
  tomorrow = today.plus_days(1) else today
  Schedule {
    today,
    first_free: first_free_date(db.calendar, today),
    next_free: first_free_date(db.calendar, tomorrow),
    bookings,
  }
}

fn first_free_date(calendar: store.Table<Date, Slot>, earliest: Date) -> Date {
  var date = earliest
  while calendar.has(date) { date = date.plus_days(1) else break }
  date
}

fn booking(
  db: State,
  editor: Staff,
  now: Moment,
  zone: ServerZone,
  date: Date,
  slot: Slot,
) -> Booking {
  Booking {
    date,
    editor: account.name_of(db, slot.editor_id),
    title: access.puzzle_if_own(db, editor, date)?.theme.title,
    is_open: access.is_open(date, slot, now, zone),
    is_stand_in: slot.stand_in is not none,
    may_revise: access.desk_refusal(editor.id, editor.role, now, slot, :revise) is none,
    may_withdraw: access.desk_refusal(editor.id, editor.role, now, slot, :withdraw) is none,
  }
}

export query recipe_for(editor: Staff, db: State, date: Date) -> Recipe {
  Recipe(date, access.own_puzzle(db, editor, date))
}

fn Recipe.new(date: Date, puzzle: Puzzle) -> Recipe {
  Recipe { date, theme: puzzle.theme, difficulty: puzzle.difficulty, seed: puzzle.seed }
}

export query preview(_editor: Staff, recipe: Recipe) -> Preview {
  Puzzle { theme, riddle, .. } = puzzle_from(recipe)
  Preview {
    theme,
    clues: riddle.clues.map(clue => wording.clue_text(theme, clue)),
    order_notes: wording.order_notes(theme),
    answer: riddle.answer,
    walkthrough: wording.walkthrough_text(theme, riddle),
  }
}

export mutation schedule(
  editor: Staff,
  edit db: State,
  edit tx: Tx,
  zone: ServerZone,
  recipe: Recipe,
) {
  claim if succeeds {
    db.calendar.row(recipe.date)?.opens_at == zone.start_of_day(recipe.date)
  }

  // It has the draw that was previewed, and none of that editor's other puzzles does.
  claim if succeeds {
    seed_on(db, recipe.date) == recipe.seed and has_own_draw(db, editor, recipe.date, recipe.seed)
  }

  book(edit db, tx, zone, recipe.date, puzzle_from(recipe))
  check_own_draw(db, editor, recipe.date, recipe.seed)
}

// This can also move the puzzle to another date.
export mutation revise(
  editor: Staff,
  edit db: State,
  edit tx: Tx,
  zone: ServerZone,
  date: Date,
  change: Edit<Recipe>,
) -> Recipe {
  // It keeps the draw that it had, or else gets one of its own.
  claim if succeeds {
    seed_on(db, result.date) == result.seed
      and (seed_on(old db, date) == result.seed
        or has_own_draw(db, editor, result.date, result.seed))
  }

  access.check_desk_action(db, tx, date, :revise)
  saved = recipe_for(editor, db, date)
  recipe = change.over(saved)
  puzzle = puzzle_from(recipe)
  unbook(edit db, date)
  book(edit db, tx, zone, recipe.date, puzzle)
  if recipe.seed != saved.seed { check_own_draw(db, editor, recipe.date, recipe.seed) }
  Recipe(recipe.date, puzzle)
}

export mutation withdraw(
  editor: Staff,
  edit db: State,
  edit tx: Tx,
  zone: ServerZone,
  seen: Seen<Booking>,
) {
  date = seen.value.date
  access.check_desk_action(db, tx, date, :withdraw)
  slot = db.calendar.get(date) else panic("only a taken date can be withdrawn")
  seen.check_unchanged(booking(db, editor, tx.now, zone, date, slot))
  unbook(edit db, date)
}

pub fn puzzle_from(recipe: Recipe) -> Puzzle {
  claim if succeeds { result.seed == recipe.seed }

  invent_puzzle(proofread(recipe.theme), recipe.difficulty, recipe.seed)
}

fn book(edit db: State, tx: Tx, zone: ServerZone, date: Date, take puzzle: Puzzle) {
  proved require proofreading.is_positive(puzzle.theme)
  claim succeeds == (date >= zone.to_local(tx.now).date and not (old db).calendar.has(date))
  claim if succeeds { db.calendar.row(date)?.opens_at == zone.start_of_day(date) }
  claim if succeeds { seed_on(db, date) == puzzle.seed }

  if date < zone.to_local(tx.now).date {
    fail calls.invalid("That date has passed. Pick today or a later one.")
  }

  if db.calendar.has(date) {
    fail calls.invalid("That date already has a puzzle. Pick another.")
  }

  db.calendar.put(date, Slot { editor_id: tx.user_id, opens_at: zone.start_of_day(date) })
  db.puzzles.put(date, Private(tx.user_id, puzzle))
}

fn unbook(edit db: State, date: Date) {
  db.calendar.remove(date)
  db.puzzles.remove(date)
}
