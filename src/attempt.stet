// One player's work on one puzzle.
import /share/grid { Grid, Shape }
import /share/matching { Matching }
import ./logic/hints { Hint, next_hint }
import ./logic/riddle { Riddle }
import ./logic/solver { is_marked }
import ./rules

// A hint, and the marks that it was worked out from.
pub data TakenHint { hint: Hint, grid: Grid }

pub data Attempt {
  grid: Grid = Grid {},
  struck_clues: List<Int> = [],
  hints: Int = 0,
  last_hint: TakenHint? = none,
  wrong_answers: Int = 0,
  last_answer: Matching? = none,
  is_solved: Bool = false,
}

// Asking again about the same marks is free. Once they've changed it counts, even if the hint is
// the same, since it then also shows that the new marks are right.
pub fn Attempt.take_hint(edit self, riddle: Riddle) {
  spec is_repeat = (old @last_hint)?.grid == old @grid
  claim if is_repeat and not (old self).has_needless_deduction(riddle) {
    identical(self, old self)
  } else {
    @last_hint?.hint == next_hint(riddle, old @grid)
  }

  claim @hints == old @hints + (if is_repeat { 0 } else { 1 })

  // Nobody is left with a hint for other marks, and asking changes nothing else.
  claim @last_hint?.grid == old @grid
  claim identical(self, Attempt { ..old self, last_hint: @last_hint, hints: @hints })

  // This follows from the claims above. Stating it keeps the proof of `State.rules` short.
  claim rules.hints_are_counted(old self, self)

  if edit @last_hint is some(taken) and taken.grid == @grid {
    // This replaces a needless deduction, as `has_needless_deduction` explains.
    if taken.hint is :deduction(_) and next_hint(riddle, @grid) is :ready { taken.hint = :ready }

    return
  }

  @last_hint = TakenHint { hint: next_hint(riddle, @grid), grid: @grid }
  @hints += 1
}

// An earlier version went on deducing after an answer was ready, so a saved hint may be such a
// needless deduction. Asking again replaces it with `:ready`, for free. No other hint is worked out
// again, since the same marks in another order could point out a second wrong one for free.
//
// This is for the claims, so `take_hint` mustn't call it.
pub spec fn Attempt.has_needless_deduction(self, riddle: Riddle) -> Bool {
  @last_hint?.hint is some(:deduction(_)) and next_hint(riddle, @grid) is :ready
}

// Giving the same wrong answer twice in a row counts once.
pub fn Attempt.submit(edit self, riddle: Riddle, answer: Matching) {
  spec is_new_miss =
    not riddle.accepts(answer) and not (old self).has_just_given(answer, riddle.shape)
  claim @is_solved == riddle.accepts(answer) and @last_answer == answer
  claim @wrong_answers == old @wrong_answers + (if is_new_miss { 1 } else { 0 })

  // An answer costs no hint, and loses no marks.
  claim identical(self, Attempt {
    ..old self,
    is_solved: @is_solved,
    last_answer: @last_answer,
    wrong_answers: @wrong_answers,
  })

  @is_solved = riddle.accepts(answer)
  if not @is_solved and not @has_just_given(answer, riddle.shape) { @wrong_answers += 1 }
  @last_answer = answer
}

fn Attempt.has_just_given(self, answer: Matching, shape: Shape) -> Bool {
  @last_answer is some(last) and last.is_same_answer(answer, shape)
}

// The last hint, until the player has acted on it. This mustn't look at the answer, or watching a
// hint come and go would check marks for free.
pub fn Attempt.standing_hint(self, shape: Shape) -> Hint? {
  if @is_solved { return none }
  taken = try @last_hint
  shown = @grid.crossed_out(shape)
  stands = match taken.hint {
    :wrong_mark(cell, mark) => @grid.mark(cell) == mark
    :deduction(step) => step.given.all(fact => is_marked(fact, shown))
      and not step.found.all(fact => is_marked(fact, shown))
    :ready => @grid == taken.grid
  }

  if stands { taken.hint } else { none }
}
