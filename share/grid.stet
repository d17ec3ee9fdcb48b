// The grid of yeses and noes, which the page draws and the server reasons from. Lists and items are
// known here only by their positions.
import ./matching { Matching, agrees }

pub const min_lists = 2
pub const max_lists = 4
pub const min_items = 3
pub const max_items = 5

pub type ListCount = Int where min_lists <= it <= max_lists
pub type ItemCount = Int where min_items <= it <= max_items
pub type ListIndex = Int where 0 <= it < max_lists
pub type ItemIndex = Int where 0 <= it < max_items

// How many lists a puzzle has, and how many items are in each.
pub data Shape { lists: ListCount, items: ItemCount }

// List 0 has the owners, such as the neighbors, and the other lists have what they own.
pub data Item { list: ListIndex, index: ItemIndex }

// Where two items meet in the grid. `first` is from the earlier list.
pub data Cell { first: Item, second: Item }

// Sets a cell to a yes or a no, or makes it blank.
pub data Change { cell: Cell, mark: Bool? }

// A mark is true for a yes and false for a no. A blank cell has no entry.
pub data Grid { marks: Map<Cell, Bool> = Map() }

pub fn Shape.has_item(self, item: Item) -> Bool { item.list < @lists and item.index < @items }

pub fn Shape.has_cell(self, cell: Cell) -> Bool {
  @has_item(cell.first) and @has_item(cell.second) and cell.first.list < cell.second.list
}

pub fn Shape.items_in(self, list: ListIndex) -> List<Item> {
  claim result.size == @items
  claim every index in 0..@items { result[index] == Item { list, index } }

  List.filled_by(@items, index => Item { list, index })
}

pub fn Shape.all_items(self) -> List<Item> {
  claim every item: Item { result.has(item) == @has_item(item) }

  var items = List<Item>()
  for list in 0..@lists { items.append(@items_in(list)) }
  items
}

pub fn Shape.cells(self) -> List<Cell> {
  claim every cell: Cell { result.has(cell) == @has_cell(cell) }

  items = @all_items()
  var cells = List<Cell>()
  for done, item in items {
    invariant every cell: Cell {
      cells.has(cell) == (@has_cell(cell) and items[..done].has(cell.first))
    }

    cells.append(@cells_from(item))
  }

  cells
}

// The cells where an item meets those of the later lists.
fn Shape.cells_from(self, first: Item) -> List<Cell> {
  claim every cell: Cell {
    result.has(cell) == (@has_cell(cell) and cell.first == first)
  }

  @all_items().map(second => Cell { first, second }).filter(cell => @has_cell(cell))
}

pub fn Cell.of(a: Item, b: Item) -> Cell {
  if a.list < b.list { Cell { first: a, second: b } } else { Cell { first: b, second: a } }
}

// Whether two cells share a row or a column of one block, so that they can't both be a yes.
pub fn Cell.is_rival_of(self, other: Cell) -> Bool {
  is_same_block = @first.list == other.first.list and @second.list == other.second.list
  is_same_block and (@first == other.first) != (@second == other.second)
}

pub fn Grid.mark(self, cell: Cell) -> Bool? { @marks.get(cell) }

pub fn Grid.apply(edit self, changes: [Change]) {
  claim @is_after(changes, old self)

  for change in changes {
    match change.mark {
      some(mark) => @marks[change.cell] = mark
      none => _ = @marks.swap_remove(change.cell)
    }
  }
}

// Each cell is as its last change left it, or else as it was.
pub spec fn Grid.is_after(self, changes: [Change], earlier: Grid) -> Bool {
  every cell: Cell { @mark(cell) == mark_after(changes, cell, earlier.mark(cell)) }
}

spec fn mark_after(changes: [Change], cell: Cell, earlier: Bool?) -> Bool? {
  last = changes.last() else return earlier
  if last.cell == cell { last.mark } else { mark_after(changes[..changes.size - 1], cell, earlier) }
}

// The changes that would bring the grid back to how it is now, once `changes` had been applied.
pub fn Grid.undoing(self, changes: [Change]) -> List<Change> {
  changes.map(change => Change { cell: change.cell, mark: @mark(change.cell) })
}

pub fn Grid.has_rival_yes(self, cell: Cell) -> Bool {
  @marks.any((other, is_yes) => is_yes and other.is_rival_of(cell))
}

// The grid as a player sees it, where a yes crosses out the blanks in its row and its column. Those
// noes aren't saved, so they go when the yes does.
pub fn Grid.crossed_out(self, shape: Shape) -> Grid {
  // Right marks never cross out a true match.
  claim every answer: Matching {
    if answer.is_one_to_one(shape) and agrees(self, answer) { agrees(result, answer) }
  }

  // It keeps the player's marks, and adds a no just where one of their yeses rules a cell out.
  claim every cell: Cell {
    is_crossed = shape.has_cell(cell) and not @marks.has(cell) and @has_rival_yes(cell)
    result.mark(cell) == if is_crossed { some(false) } else { @mark(cell) }
  }

  var shown = copy self
  for cell in shape.cells() {
    if not @marks.has(cell) and @has_rival_yes(cell) { shown.marks[cell] = false }
  }

  shown
}

pub fn Grid.is_full(self, shape: Shape) -> Bool {
  claim result == every cell: Cell {
    if shape.has_cell(cell) { @marks.has(cell) }
  }

  shape.cells().all(cell => @marks.has(cell))
}

// Whether every owner has a yes in each of the other lists.
pub fn Grid.has_whole_answer(self, shape: Shape) -> Bool {
  claim result == every owner in 0..shape.items {
    every list in 1..shape.lists { @has_yes(shape, owner, list) }
  }

  for owner in 0..shape.items {
    for list in 1..shape.lists {
      if not @has_yes(shape, owner, list) { return false }
    }
  }

  true
}

// Whether an owner has a yes for some item of that list.
pub fn Grid.has_yes(self, shape: Shape, owner: ItemIndex, list: ListIndex) -> Bool {
  first = Item { list: 0, index: owner }
  shape.items_in(list).any(second => @mark(Cell { first, second }) == true)
}
