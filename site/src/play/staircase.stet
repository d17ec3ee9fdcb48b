// Lays out a grid in the usual staircase, which has one block for each pair of lists. The owners go
// down the side and the other lists go across. Below the owners, those come again in reverse.
import /share/grid { Cell, Item, Shape }

pub data Staircase { rows: List<Item>, columns: List<Item> }

pub fn Staircase.new(shape: Shape) -> Staircase {
  var rows = shape.items_in(0)
  for list in reverse 2..shape.lists { rows.append(shape.items_in(list)) }
  Staircase { rows, columns: shape.all_items().filter(item => item.list > 0) }
}

// Returns none outside the staircase.
pub fn Staircase.cell_at(self, row: Int, column: Int) -> Cell? {
  (side, top) = (try @rows.get(row), try @columns.get(column))
  if side.list == 0 or top.list < side.list { Cell.of(side, top) } else { none }
}

// The row and column in which a cell is drawn.
pub fn Staircase.place_of(self, cell: Cell) -> (Int, Int)? {
  (side, top) = if cell.first.list == 0 {
    (cell.first, cell.second)
  } else {
    (cell.second, cell.first)
  }

  (try @rows.find(side), try @columns.find(top))
}

test "every cell is found where it's drawn" (shape: Shape) {
  stairs = Staircase(shape)
  for cell in shape.cells() {
    expect stairs.place_of(cell) is some((row, column)) and stairs.cell_at(row, column) == cell
  }
}

test "every cell is drawn exactly once" (shape: Shape) {
  stairs = Staircase(shape)
  var drawn = List<Cell>()
  for row in 0..stairs.rows.size {
    for column in 0..stairs.columns.size {
      if stairs.cell_at(row, column) is some(cell) { drawn.push(cell) }
    }
  }

  expect drawn.size == shape.cells().size and Set.of(drawn) == Set.of(shape.cells())
}
