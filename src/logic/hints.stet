// Hints, which start from the player's own marks.
import server/store
import /share/grid { Cell, Grid, Shape }
import /share/matching { agrees }
import ./riddle { Riddle }
import ./solver { can_take, is_blank, is_marked, is_settled, solve }
import ./steps { Fact, Step, all_hold_for, all_steps }

// `ready` says to submit, since the owners' rows hold the whole right answer. Other cells may be
// blank.
pub type Hint = wrong_mark(cell: Cell, mark: Bool) | deduction(step: Step) | ready

// Players' hints are already saved under this name, so it has to stay.
pub Hint is store.Row { ready as "all_done" }

pub fn next_hint(riddle: Riddle, grid: Grid) -> Hint {
  // A wrong mark always comes first.
  claim (result is :wrong_mark(_, _)) == not agrees(grid, riddle.answer)

  claim match result {
    :wrong_mark(cell, mark) =>
      grid.mark(cell) == mark and mark != riddle.answer.pairs(cell.first, cell.second)
    :deduction(step) => is_useful(step, riddle, grid.crossed_out(riddle.shape))
    // Nobody is ever stuck, whichever right marks they've made.
    :ready => grid.has_whole_answer(riddle.shape)
  }

  // Nobody pays for a deduction once their answer is whole.
  claim if grid.has_whole_answer(riddle.shape) { result is not :deduction(_) }

  // No hint calls a wrong or unfinished answer right.
  claim if result is :ready { shows_answer(grid, riddle) }

  // No hint leads a player to a wrong mark.
  claim if result is :deduction(step) {
    every fact in step.found { fact.is_true_of(riddle.answer) }
  }

  // Each deduction fills a blank, which is why they come to an end.
  claim if result is :deduction(step) {
    step.found.first() is some(fact) and riddle.shape.has_cell(fact.cell()) and is_blank(fact, grid)
  }

  for cell, mark in grid.marks {
    if mark != riddle.answer.pairs(cell.first, cell.second) { return :wrong_mark(cell, mark) }
  }

  proof is_whole_when_right(riddle, grid)
  if grid.has_whole_answer(riddle.shape) { return :ready }
  match next_step(riddle, grid.crossed_out(riddle.shape)) {
    some(step) => :deduction(step)
    none => :ready  // The claims show that this takes a whole answer too.
  }
}

// The step builds only on marks that the player can see, and fills only blank cells.
spec fn is_useful(step: Step, riddle: Riddle, shown: Grid) -> Bool {
  step.is_sound(riddle.shape, riddle.clues)
    and (every fact in step.given { is_marked(fact, shown) })
    and not step.found.is_empty()
    and every fact in step.found { riddle.shape.has_cell(fact.cell()) and is_blank(fact, shown) }
}

fn next_step(riddle: Riddle, shown: Grid) -> Step? {
  proved require agrees(shown, riddle.answer)
  claim match result {
    some(step) => is_useful(step, riddle, shown)
    none => shown.is_full(riddle.shape)
  }

  steps = all_steps(riddle.shape, riddle.clues)
  open = steps.filter(step => can_take(step, shown))
  prove if open.is_empty() { is_settled(shown, steps) }
  best = try open.min_by(step => rank(step, riddle.shape, shown))
  Step { ..best, found: best.found.filter(fact => is_blank(fact, shown)) }
}

// A hint has a price, so it should be worth having. The best finds a yes. After that comes a clue
// that has more to give, and then whichever no brings a row closest to its yes.
fn rank(step: Step, shape: Shape, grid: Grid) -> (Int, Int) {
  news = step.found.filter(fact => is_blank(fact, grid))
  if news.any(fact => fact.is_yes) { return (0, step.given.size) }
  if step.reason is :clue(_) { return (1, -news.size) }
  (2, news.sum(fact => blanks_in_row(fact, shape, grid)))
}

fn blanks_in_row(fact: Fact, shape: Shape, grid: Grid) -> Int {
  shape.items_in(fact.other.list).count(other => is_blank(Fact { ..fact, other }, grid))
}

// The steps that hints alone would take from an empty grid, until the answer is whole.
pub fn walkthrough(riddle: Riddle) -> List<Step> {
  // Following hints always ends, with only right marks, and with every yes of the owners' rows.
  claim terminates
  claim every step in result {
    every fact in step.found { fact.is_true_of(riddle.answer) }
  }

  claim every cell: Cell {
    if is_owners_match(cell, riddle) { is_found(cell, result) }
  }

  spec cells = riddle.shape.cells()
  var grid = Grid {}, taken = List<Step>()
  while next_hint(riddle, grid) is :deduction(step) {
    invariant agrees(grid, riddle.answer)
    invariant every cell, _ in grid.marks { is_found(cell, taken) }
    decreases blanks_among(cells, grid)

    spec earlier = grid
    for fact in step.found { grid.marks[fact.cell()] = fact.is_yes }
    proof fewer_blanks(cells, earlier, grid, step.found[0].cell())
    taken.push(step)
  }

  taken
}

// ## For the claims

// The yeses in the owners' rows are just those of the answer.
spec fn shows_answer(grid: Grid, riddle: Riddle) -> Bool {
  every cell: Cell {
    if riddle.shape.has_cell(cell) and cell.first.list == 0 {
      (grid.mark(cell) == true) == riddle.answer.pairs(cell.first, cell.second)
    }
  }
}

spec fn is_owners_match(cell: Cell, riddle: Riddle) -> Bool {
  riddle.shape.has_cell(cell)
    and cell.first.list == 0
    and riddle.answer.pairs(cell.first, cell.second)
}

// Right marks make a whole answer just when they have all of its yeses, as a full grid does.
proof fn is_whole_when_right(riddle: Riddle, grid: Grid) {
  require agrees(grid, riddle.answer)
  claim grid.has_whole_answer(riddle.shape) == shows_answer(grid, riddle)
  claim if grid.crossed_out(riddle.shape).is_full(riddle.shape) { shows_answer(grid, riddle) }

  prove every cell: Cell {
    if grid.has_whole_answer(riddle.shape) and is_owners_match(cell, riddle) {
      grid.mark(cell) == true
    }
  } by {
    yes_is_the_match(riddle, grid, cell)
  }
}

// An owner has only one match in a list, so a right yes there is for that one.
proof fn yes_is_the_match(riddle: Riddle, grid: Grid, cell: Cell) {
  require agrees(grid, riddle.answer)
  claim if grid.has_whole_answer(riddle.shape) and is_owners_match(cell, riddle) {
    grid.mark(cell) == true
  }

  if grid.has_whole_answer(riddle.shape) and is_owners_match(cell, riddle) {
    prove grid.has_yes(riddle.shape, cell.first.index, cell.second.list)
  }
}

spec fn is_found(cell: Cell, taken: [Step]) -> Bool {
  any step in taken {
    any fact in step.found { fact.cell() == cell }
  }
}

spec fn blanks_among(cells: [Cell], grid: Grid) -> Int {
  cells.count(cell => not grid.marks.has(cell))
}

// A grid that only gains marks, and gains one for these cells, has fewer of them blank.
proof fn fewer_blanks(cells: [Cell], earlier: Grid, later: Grid, filled: Cell) {
  require every cell, _ in earlier.marks { later.marks.has(cell) }
  require later.marks.has(filled) and not earlier.marks.has(filled)
  claim blanks_among(cells, later) + Int(cells.has(filled)) <= blanks_among(cells, earlier)

  if cells.size > 0 {
    fewer_blanks(cells[..cells.size - 1], earlier, later, filled)
  }
}
