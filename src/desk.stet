// The editors' desk, where puzzles are previewed, scheduled, revised and withdrawn.
import calls { Edit, Seen }
import time { Date }
import server/backend { Now, ServerZone, Staff, Tx }
import server/private_rows { Private }
import /share/difficulty { Difficulty }
import /share/grid { ListIndex }
import /share/matching { Matching }
import /share/theme { Theme }
import ./access
import ./account
import ./logic/generator { Plan, invent }
import ./logic/hints
import ./proofreading { proofread }
import ./state { Puzzle, Slot, State }
import ./wording

// All that an editor decides. The page draws the seed, and draws another when they ask for new
// clues.
pub data Recipe { date: Date, theme: Theme, difficulty: Difficulty, seed: Int }

pub data Preview {
  theme: Theme,
  clues: List<Text>,
  order_notes: List<Text>,
  answer: Matching,
  walkthrough: List<Text>,
}

export query preview(_editor: Staff, recipe: Recipe) -> Preview {
  Puzzle { theme, riddle, .. } = puzzle_from(recipe)
  Preview {
    theme,
    clues: riddle.clues.map(clue => wording.clue_text(theme, clue)),
    order_notes: wording.order_notes(theme),
    answer: riddle.answer,
    walkthrough: hints.walkthrough(riddle)
      .map(step => wording.step_text(theme, riddle.clues, step)),
  }
}

export mutation schedule(
  _editor: Staff,
  edit db: State,
  edit tx: Tx,
  zone: ServerZone,
  recipe: Recipe,
) {
  book(edit db, tx, zone, recipe.date, puzzle_from(recipe))
}

fn puzzle_from(recipe: Recipe) -> Puzzle {
  Recipe { difficulty, seed, .. } = recipe
  theme = proofread(recipe.theme)
  shape = theme.shape() else panic("a proofread theme makes a grid")
  var ordered = List<ListIndex>()
  for position, list in theme.lists {
    if not list.comparison.is_empty() { ordered.push(position) }
  }

  Puzzle { theme, difficulty, seed, riddle: invent(Plan { shape, ordered, difficulty }, seed) }
}

fn book(edit db: State, tx: Tx, zone: ServerZone, date: Date, take puzzle: Puzzle) {
  if date < zone.to_local(tx.now).date {
    fail calls.invalid("That date has passed. Pick today or a later one.")
  }

  if db.calendar.has(date) {
    fail calls.invalid("That date already has a puzzle. Pick another.")
  }

  db.calendar.put(date, Slot { editor_id: tx.user_id, opens_at: zone.start_of_day(date) })
  db.puzzles.put(date, Private(tx.user_id, puzzle))
}
