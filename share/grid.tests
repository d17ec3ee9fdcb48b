import /src/testing/grids { cell_at, grid_of }

const three_by_three = Shape { lists: 3, items: 3 }

expect Shape { lists: 3, items: 4 }.cells().size == 48
expect Shape { lists: 4, items: 5 }.cells().size == 150

test "a yes crosses out its row and column in its own block, and nothing else" {
  shown = grid_of([(cell_at(0, 1, 1), true)]).crossed_out(three_by_three)
  expect shown == grid_of([
    (cell_at(0, 1, 1), true),
    (cell_at(0, 1, 0), false),
    (cell_at(0, 1, 2), false),
    (cell_at(1, 1, 1), false),
    (cell_at(2, 1, 1), false),
  ])
}

test "crossing out leaves a second yes in the same row standing" {
  grid = grid_of([(cell_at(0, 1, 0), true), (cell_at(0, 1, 1), true)])
  expect grid.crossed_out(three_by_three).mark(cell_at(0, 1, each(0, 1))) == true
  expect grid.has_rival_yes(cell_at(0, 1, 0))
}

test "undoing any changes restores the grid" (earlier: List<Change>, changes: List<Change>) {
  var grid = Grid {}
  grid.apply(earlier)
  (before, undo) = (copy grid, grid.undoing(changes))
  grid.apply(changes)
  grid.apply(undo)
  expect grid == before
}
