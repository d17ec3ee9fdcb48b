// These tests break each rule in `State.rules` on purpose. The mutations never do, so nothing else
// would notice if a rule were weakened or removed.
import /share/grid { Grid }
import /share/matching { Matching }
import ./attempt { TakenHint }
import ./desk { march }
import ./logic/clues { small_answer }
import ./logic/riddle { small_riddle }
import ./proofreading { vet_theme }

const wrong_answer = Matching { owners: [[0, 1, 2], [0, 1, 2], [0, 1, 2]] }

fn set_puzzle(edit state: State, day: Int, editor_id: Str, seed: Int = 1) {
  puzzle = Puzzle { theme: vet_theme, difficulty: :medium, seed, riddle: small_riddle() }
  state.calendar.put(march(day), Slot { editor_id, opens_at: march(day).start_of_day() })
  state.puzzles.put(march(day), Private(editor_id, puzzle))
}

fn withdraw(edit state: State, day: Int) {
  state.calendar.remove(march(day))
  state.puzzles.remove(march(day))
}

// Ed has set the puzzles for March 1 and 2. Ann has taken two hints on the first, and Bo has solved
// it.
fn sample_state() -> State {
  var state = State {}
  for day in [1, 2] { set_puzzle(edit state, day, "ed") }
  put_attempt(edit state, "ann", Attempt { hints: 2 })
  score(edit state, "bo", small_answer)
  state
}

// Whether the rules let someone make this edit as March 1 begins.
fn is_allowed(user_id: Str, role: Role, make_edit: fn(edit State)) -> Bool {
  before = sample_state()
  var after = copy before, tx = saved_state.fake_tx(user_id, march(1).start_of_day(), role.rank())
  make_edit(edit after)
  saved_state.run_rules(before, after, edit tx)
  tx.broken_rule is none
}

test "only staff can set someone else's name" {
  expect is_allowed("ann", :player, state => state.names.put("ann", "Ann"))
  expect not is_allowed("bo", :player, state => state.names.put("ann", "Ann"))
  expect is_allowed("bo", :editor, state => state.names.put("ann", "Ann"))
}

test "only editors set puzzles, and each changes only their own" {
  expect is_allowed("eve", :editor, state => set_puzzle(edit state, 3, "eve"))
  expect not is_allowed("ann", :player, state => set_puzzle(edit state, 3, "ann"))
  expect not is_allowed("eve", :editor, state => set_puzzle(edit state, 3, "ed"))
  expect not is_allowed("eve", :admin, state => set_puzzle(edit state, 2, each("ed", "eve"), 2))
  expect not is_allowed("eve", :editor, state => withdraw(edit state, 2))
  expect is_allowed("eve", :admin, state => withdraw(edit state, 2))
}

test "a puzzle never changes once it has opened" {
  expect is_allowed("ed", :editor, state => set_puzzle(edit state, 2, "ed", seed: 2))
  expect not is_allowed("ed", :admin, state => set_puzzle(edit state, 1, "ed", seed: 2))
  expect not is_allowed("ed", :admin, state => withdraw(edit state, 1))
}

fn put_attempt(edit state: State, player_id: Str, take attempt: Attempt, day: Int = 1) {
  state.attempts.put((march(day), player_id), Private(player_id, attempt))
}

test "a grid is changed only by its player, once its puzzle has opened" {
  expect is_allowed("cy", :player, state => put_attempt(edit state, "cy", Attempt {}))
  expect not is_allowed("ed", :admin, state => put_attempt(edit state, "cy", Attempt {}))
  expect not is_allowed("ed", :admin, state => put_attempt(edit state, "ed", Attempt {}, day: 2))
}

fn may_ann_save(attempt: Attempt) -> Bool {
  is_allowed("ann", :player, state => put_attempt(edit state, "ann", attempt))
}

test "every hint and wrong answer is counted, and stays counted" {
  last_hint = TakenHint { hint: :all_done, grid: Grid {} }
  expect may_ann_save(Attempt { hints: 3, last_hint })
  expect not may_ann_save(Attempt { hints: 2, last_hint })
  expect not may_ann_save(Attempt { hints: 1 })
  expect may_ann_save(Attempt { hints: 2, last_answer: wrong_answer, wrong_answers: 1 })
  expect not may_ann_save(Attempt { hints: 2, last_answer: wrong_answer })
}

// Saves an attempt that took two hints, and its line on the scoreboard.
fn score(edit state: State, player_id: Str, answer: Matching, shown_hints: Int = 2) {
  put_attempt(edit state, player_id, Attempt { hints: 2, last_answer: answer, is_solved: true })
  solve = Solve { hints: shown_hints, wrong_answers: 0, at: Moment.epoch(), is_late: false }
  state.solves.put((march(1), player_id), solve)
}

test "a solved puzzle can't be played again" {
  expect not is_allowed("bo", :player, state => put_attempt(edit state, "bo", Attempt {
    hints: 2,
    last_answer: small_answer,
  }))

  expect not is_allowed("bo", :admin, state => state.solves.remove((march(1), "bo")))
}

test "a score takes the right answer, and shows what it cost" {
  expect is_allowed("ann", :player, state => score(edit state, "ann", small_answer))
  expect not is_allowed("ann", :player, state => score(edit state, "ann", wrong_answer))
  expect not is_allowed(
    "ann",
    :player,
    state => score(edit state, "ann", small_answer, shown_hints: 0),
  )
  expect not is_allowed("ann", :player, state => {
    score(edit state, "ann", small_answer)
    unfinished = Attempt { hints: 2, wrong_answers: 1, last_answer: small_answer }
    put_attempt(edit state, "ann", unfinished)
    _ = state.solves.update((march(1), "ann"), solve => { solve.wrong_answers = 1 })
  })

  expect not is_allowed("ed", :editor, state => score(edit state, "ed", small_answer))
}
