// These tests break each rule in `State.rules` on purpose. The mutations never do, so nothing else
// would notice if a rule were weakened or removed.
import /share/grid { Grid }
import /share/matching { Matching }
import ./attempt { TakenHint }
import ./testing/grids { cell_at, grid_of }
import ./testing/matchings { near_miss, renumbered }
import ./testing/puzzles { march }
import ./testing/sample_themes { vet_theme }
import ./testing/small_riddle { attempt_with_needless_deduction, small_answer, small_riddle }

const wrong_answer = Matching { owners: [[0, 1, 2], [0, 1, 2], [0, 1, 2]] }

fn set_puzzle(edit state: State, day: Int, editor_id: Str, seed: Int = 1) {
  puzzle = Puzzle { theme: vet_theme, difficulty: :medium, seed, riddle: Frozen.of(small_riddle()) }
  state.calendar.put(march(day), Slot { editor_id, opens_at: march(day).start_of_day() })
  state.puzzles.put(march(day), Private(editor_id, puzzle))
}

fn withdraw(edit state: State, day: Int) {
  state.calendar.remove(march(day))
  state.puzzles.remove(march(day))
}

fn keep_theme(edit state: State, editor_id: Str, id: Str, difficulty: Difficulty = :medium) {
  state.listings.put((editor_id, id), Listing {})
  state.themes.put((editor_id, id), Private(editor_id, KeptTheme { theme: vet_theme, difficulty }))
}

fn set_place(edit state: State, id: Str, place: Int?) {
  state.listings.put(("ed", id), Listing { place })
}

// Di has made no mark since her hint.
fn dis_attempt() -> Attempt {
  Attempt { hints: 2, last_hint: TakenHint { hint: :ready, grid: Grid {} } }
}

// Ann has made one, and has given a wrong answer.
fn anns_attempt() -> Attempt {
  grid = grid_of([(cell_at(0, 1, 0), true)])
  Attempt { ..dis_attempt(), grid, wrong_answers: 1, last_answer: wrong_answer }
}

// Ed has set the puzzles for March 1 and 2. Ann and Di have each taken two hints on the first, and
// Bo has solved it. Ed has kept two themes, and the first is in the rotation.
fn sample_state() -> State {
  var state = State {}
  for day in [1, 2] { set_puzzle(edit state, day, "ed") }
  put_attempt(edit state, "ann", anns_attempt())
  put_attempt(edit state, "di", dis_attempt())
  score(edit state, "bo", small_answer)
  for id in ["queued", "vet"] { keep_theme(edit state, "ed", id) }
  set_place(edit state, "queued", 1)
  state.today = march(1)
  state
}

// Whether the rules let someone make this edit as March 1 begins.
fn is_allowed(user_id: Str, role: Role, make_edit: fn(edit State)) -> Bool {
  is_allowed_at(march(1).start_of_day(), user_id, role, make_edit)
}

fn is_allowed_at(now: Moment, user_id: Str, role: Role, make_edit: fn(edit State)) -> Bool {
  before = sample_state()
  var after = copy before, tx = saved_state.fake_tx(user_id, now, role.rank())
  make_edit(edit after)
  saved_state.run_rules(before, after, edit tx)
  tx.broken_rule is none
}

test "only staff can set someone else's name" {
  expect is_allowed("ann", :player, state => state.names.put("ann", "Ann"))
  expect not is_allowed("bo", :player, state => state.names.put("ann", "Ann"))
  expect is_allowed("bo", :editor, state => state.names.put("ann", "Ann"))
}

test "staff only name those whom they may disable" {
  (own_role, their_role) = (each(Role.all), each(Role.all))
  var tx = saved_state.fake_tx("bo", Moment.epoch(), own_role.rank()), after = State {}
  ann = members.add_account(edit tx, "ann@example.com", members.no_password(), database)
  members.set_role(edit tx, ann.id, their_role.rank(), members.allowed_by_app(), database)
  after.names.put(ann.id, "Ann")
  saved_state.run_rules(State {}, after, edit tx)
  expect (tx.broken_rule is none) == ((own_role, their_role) is (:admin, _) | (:editor, :player))
}

test "only editors set puzzles, and each changes only their own" {
  expect is_allowed("eve", :editor, state => set_puzzle(edit state, 3, "eve"))
  expect not is_allowed("ann", :player, state => set_puzzle(edit state, 3, "ann"))
  expect not is_allowed("eve", :editor, state => set_puzzle(edit state, 3, "ed"))
  expect not is_allowed("eve", :admin, state => set_puzzle(edit state, 2, each("ed", "eve"), 2))
  expect not is_allowed("eve", :editor, state => withdraw(edit state, 2))
  expect is_allowed("eve", :admin, state => withdraw(edit state, 2))
}

test "a puzzle never changes once it has opened" {
  expect is_allowed("ed", :editor, state => set_puzzle(edit state, 2, "ed", seed: 2))
  expect not is_allowed("ed", :admin, state => set_puzzle(edit state, 1, "ed", seed: 2))
  expect not is_allowed("ed", :admin, state => withdraw(edit state, 1))
}

test "a puzzle never changes once anyone has played it" {
  early = march(1).start_of_day() - 5m
  expect is_allowed_at(early, "ed", :editor, state => set_puzzle(edit state, 2, "ed", seed: 2))
  expect not is_allowed_at(early, "ed", :admin, state => set_puzzle(edit state, 1, "ed", seed: 2))
  expect not is_allowed_at(early, "ed", :admin, state => withdraw(edit state, 1))
}

test "only its editor adds, changes or deletes a theme" {
  (user_id, role) = (each("ed", "eve"), each(Role.all))
  may = user_id == "ed" and role is not :player
  expect is_allowed(user_id, role, state => keep_theme(edit state, "ed", "new")) == may
  expect is_allowed(user_id, role, state => keep_theme(edit state, "ed", "vet", :tricky)) == may
  expect is_allowed(user_id, role, state => state.themes.remove(("ed", "vet"))) == may
  expect is_allowed(user_id, role, state => state.listings.remove(("ed", "vet"))) == may

  eves = Private("eve", KeptTheme { theme: vet_theme, difficulty: :medium })
  expect not is_allowed(user_id, role, state => state.themes.put(("ed", "vet"), eves))
}

test "a theme keeps its place in the rotation until it stands in, or its editor or an admin takes it out" {
  (user_id, role) = (each("ed", "eve"), each(Role.all))
  is_own = user_id == "ed" and role is not :player
  expect is_allowed(user_id, role, state => set_place(edit state, "vet", 2)) == is_own
  expect is_allowed(user_id, role, state => set_place(edit state, "queued", none))
    == (is_own or role is :admin)
  expect not is_allowed(user_id, role, state => set_place(edit state, "queued", 2))
}

// Begins that day, with one of Ed's themes standing in.
fn stand_in(edit state: State, day: Int, id: Str = "queued", editor_id: Str = "ed") {
  state.today = march(day)
  set_puzzle(edit state, day, editor_id)
  _ = state.calendar.update(march(day), slot => { slot.stand_in = id })
  if id == "queued" { set_place(edit state, id, 2) }
}

fn may_server(make_edit: fn(edit State)) -> Bool { is_allowed("", :player, make_edit) }

test "a stand-in only takes a free date, as that begins" {
  expect may_server(state => stand_in(edit state, 3))
  expect not may_server(state => stand_in(edit state, 2))
  expect not may_server(state => {
    stand_in(edit state, 3)
    state.today = march(each(1, 4))
  })

  var before = sample_state(), tx = saved_state.fake_tx("", march(4).start_of_day())
  before.today = march(each(3, 4))
  var after = copy before
  stand_in(edit after, 3)
  saved_state.run_rules(before, after, edit tx)
  expect tx.broken_rule is not none
}

test "a stand-in is a theme from the rotation, set by that theme's editor" {
  expect not may_server(state => stand_in(edit state, 3, id: each("vet", "gone")))
  expect not may_server(state => {
    stand_in(edit state, 3, editor_id: "eve")
    set_place(edit state, "queued", 1)
  })

  (title, difficulty, owner) = each(
    ("Other", Difficulty.medium, "ed"),
    ("At the vet", Difficulty.tricky, "ed"),
    ("At the vet", Difficulty.medium, "eve"),
  )

  expect not may_server(state => {
    stand_in(edit state, 3)
    puzzle = Puzzle {
      theme: Theme { ..vet_theme, title },
      difficulty,
      seed: 1,
      riddle: Frozen.of(small_riddle()),
    }

    state.puzzles.put(march(3), Private(owner, puzzle))
  })
}

fn put_attempt(edit state: State, player_id: Str, take attempt: Attempt, day: Int = 1) {
  state.attempts.put((march(day), player_id), Private(player_id, attempt))
}

test "a grid is changed only by its player, once its puzzle has opened" {
  expect is_allowed("cy", :player, state => put_attempt(edit state, "cy", Attempt {}))
  expect not is_allowed("ed", :admin, state => put_attempt(edit state, "cy", Attempt {}))
  expect not is_allowed("ed", :admin, state => put_attempt(edit state, "ed", Attempt {}, day: 2))
}

fn may_ann(make_edit: fn(edit Attempt)) -> Bool {
  var attempt = anns_attempt()
  make_edit(edit attempt)
  is_allowed("ann", :player, state => put_attempt(edit state, "ann", attempt))
}

fn give_hint(edit attempt: Attempt, grid: Grid, cost: Int) {
  attempt.last_hint = TakenHint { hint: :wrong_mark(cell_at(0, 1, 0), true), grid }
  attempt.hints += cost
}

test "each hint for new marks counts once" {
  cost = each(-1, 0, 1, 2)
  expect may_ann(attempt => give_hint(edit attempt, anns_attempt().grid, cost)) == (cost == 1)
}

test "the count of hints doesn't change without a new hint" {
  cost = each(-1, 0, 1)
  is_saved = may_ann(attempt => {
    attempt.grid = Grid {}
    attempt.hints += cost
  })

  expect is_saved == (cost == 0)
}

test "a hint is for the saved marks, and is never dropped" {
  other_marks = grid_of([(cell_at(2, 1, 2), false)])
  expect not may_ann(attempt => give_hint(edit attempt, other_marks, each(0, 1)))
  expect not may_ann(attempt => {
    attempt.last_hint = none
    attempt.hints += each(0, 1)
  })
}

test "the same marks don't get a second hint" {
  var again = dis_attempt()
  give_hint(edit again, Grid {}, each(0, 1))
  expect not is_allowed("di", :player, state => put_attempt(edit state, "di", again))
}

test "a deduction gives way for free only to the hint that the same marks are ready" {
  was = attempt_with_needless_deduction()
  ready = Attempt { ..was, last_hint: TakenHint { hint: :ready, grid: was.grid } }
  expect rules.hints_are_counted(was, ready)
  expect not rules.hints_are_counted(was, Attempt { ..ready, hints: each(0, 2) })
  expect not rules.hints_are_counted(ready, was)

  var warned = copy was
  give_hint(edit warned, was.grid, 0)
  expect not rules.hints_are_counted(was, warned) and not rules.hints_are_counted(warned, ready)

  // Ready for other marks than the deduction's, or than the saved ones.
  elsewhere = Attempt { ..dis_attempt(), hints: was.hints }
  expect not rules.hints_are_counted(Attempt { ..was, grid: Grid {} }, elsewhere)
  expect not rules.hints_are_counted(was, elsewhere)
}

fn may_ann_answer(answer: Matching?, cost: Int) -> Bool {
  may_ann(attempt => {
    attempt.last_answer = answer
    attempt.wrong_answers += cost
  })
}

test "each new wrong answer counts once, and nothing else changes that count" {
  cost = each(-1, 0, 1, 2)
  expect may_ann_answer(near_miss(small_answer), cost) == (cost == 1)
  expect may_ann_answer(wrong_answer, cost) == (cost == 0)
  expect may_ann_answer(renumbered(wrong_answer), cost) == (cost == 0)
  expect not may_ann_answer(small_answer, cost)
  expect not may_ann_answer(Matching { owners: [[0, 0, 0]] }, cost)
  expect not may_ann_answer(none, cost)
}

test "only the right answer ends a game, even for its editor, and it's free" {
  (last_answer, wrong_answers) = (each(some(small_answer), some(wrong_answer), none), each(0, 1))
  solved = Attempt { last_answer, wrong_answers, is_solved: true }
  expect is_allowed("ed", :editor, state => put_attempt(edit state, "ed", solved))
    == (last_answer == small_answer and wrong_answers == 0)
}

fn solved_attempt(answer: Matching) -> Attempt {
  Attempt { ..dis_attempt(), last_answer: answer, is_solved: true }
}

// Saves an attempt that took two hints, and its line on the scoreboard.
fn score(edit state: State, player_id: Str, answer: Matching, shown_hints: Int = 2) {
  put_attempt(edit state, player_id, solved_attempt(answer))
  solve = Solve {
    hints: shown_hints,
    wrong_answers: 0,
    at: march(1).start_of_day(),
    is_late: false,
  }

  state.solves.put((march(1), player_id), solve)
}

test "a solved puzzle can't be played again" {
  again = each(
    Attempt { ..solved_attempt(small_answer), is_solved: false },
    Attempt { ..solved_attempt(small_answer), struck_clues: [0] },
  )

  expect not is_allowed("bo", :player, state => put_attempt(edit state, "bo", again))
  expect not is_allowed("bo", :admin, state => state.solves.remove((march(1), "bo")))
}

test "a score takes the right answer, and shows what it cost" {
  expect is_allowed("di", :player, state => score(edit state, "di", small_answer))
  expect not is_allowed("di", :player, state => score(edit state, "di", wrong_answer))
  expect not is_allowed(
    "di",
    :player,
    state => score(edit state, "di", small_answer, shown_hints: 0),
  )
  expect not is_allowed("di", :player, state => {
    score(edit state, "di", small_answer)
    unfinished = Attempt { hints: 2, wrong_answers: 1, last_answer: small_answer }
    put_attempt(edit state, "di", unfinished)
    _ = state.solves.update((march(1), "di"), solve => { solve.wrong_answers = 1 })
  })

  expect not is_allowed("ed", :editor, state => score(edit state, "ed", small_answer))
}

test "whoever solves another's puzzle gets a score at once" {
  expect not is_allowed(
    "di",
    :player,
    state => put_attempt(edit state, "di", solved_attempt(small_answer)),
  )
  expect not is_allowed("di", :player, state => {
    score(edit state, "di", small_answer)
    _ = state.solves.update((march(1), "di"), solve => { solve.at = Moment.epoch() })
  })
}
