// The rows of the scoreboards.
import fields

pub const standings_days = 30

// One player's result on one puzzle.
pub data Score {
  id: Text,
  place: Int = 0,
  name: Text,
  is_me: Bool,
  hints: Int,
  wrong_answers: Int,
  at: Moment,
  is_late: Bool,
}

pub Score is fields.Fields

// One player's totals for the puzzles of the last `standings_days` days. A streak can be longer.
pub data Standing {
  id: Text,
  place: Int = 0,
  name: Text,
  is_me: Bool,
  solved: Int,
  hints: Int,
  wrong_answers: Int,
  streak: Int,
}

pub Standing is fields.Fields
