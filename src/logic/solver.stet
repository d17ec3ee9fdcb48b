// Fills in a grid as a careful player would, by taking steps until there are none left.
import /share/grid { Cell, Grid }
import /share/matching { Matching, agrees }
import ./steps { Fact, Step, all_hold_for }

pub fn is_marked(fact: Fact, grid: Grid) -> Bool { grid.mark(fact.cell()) == fact.is_yes }

pub fn is_blank(fact: Fact, grid: Grid) -> Bool { not grid.marks.has(fact.cell()) }

// Whether the grid has the marks that a step builds on, and lacks one that it would add.
pub fn can_take(step: Step, grid: Grid) -> Bool {
  step.given.all(fact => is_marked(fact, grid)) and step.found.any(fact => is_blank(fact, grid))
}

// No step would add anything to a settled grid.
pub spec fn is_settled(grid: Grid, steps: [Step]) -> Bool {
  every step in steps { is_spent(step, grid) }
}

pub spec fn is_spent(step: Step, grid: Grid) -> Bool {
  if every fact in step.given { is_marked(fact, grid) } {
    every fact in step.found { is_marked(fact, grid) }
  }
}

pub spec fn is_part_of(grid: Grid, whole: Grid) -> Bool {
  every cell, mark in grid.marks { whole.mark(cell) == mark }
}

pub fn solve(steps: [Step]) -> Grid {
  // It never guesses: each mark is right for every answer that the steps hold for.
  claim every answer: Matching {
    if all_hold_for(steps, answer) { agrees(result, answer) }
  }

  // Someone who takes the steps in another order gets at least as far.
  claim every other: Grid {
    if is_settled(other, steps) { is_part_of(result, other) }
  }

  var grid = Grid {}

  // A step is only ever taken once, so this is more passes than can be needed.
  for _ in 0..steps.size {
    marks_before = grid.marks.size
    for step in steps {
      if can_take(step, grid) { take_step(step, edit grid) }
    }

    if grid.marks.size == marks_before { break }
  }

  grid
}

pub fn take_step(step: Step, edit grid: Grid) {
  proved require can_take(step, grid)
  claim every answer: Matching {
    if step.holds_for(answer) and agrees(old grid, answer) { agrees(grid, answer) }
  }

  claim every other: Grid {
    if is_spent(step, other) and is_part_of(old grid, other) { is_part_of(grid, other) }
  }

  for fact in step.found { grid.marks[fact.cell()] = fact.is_yes }
}
