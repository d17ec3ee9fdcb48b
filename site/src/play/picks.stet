// Reads a player's answer off the yeses in the owners' rows, so that nothing is entered twice.
import /share/grid { Cell, Change, Grid, Item, ItemIndex, ListIndex, Shape }
import /share/matching { Matching }

// The item of a list that has the only yes with this one.
pub fn pick(grid: Grid, shape: Shape, item: Item, list: ListIndex) -> ItemIndex? {
  yeses = shape.items_in(list).filter(other => grid.mark(Cell.of(item, other)) == true)
  if yeses is [only] { only.index } else { none }
}

// The changes that give an owner an item, or nothing from that list. Other owners keep their yeses,
// since the arrow keys choose every option that they pass on the way. For the same reason, the
// cell `covered_no` gets back the no that the last choice replaced.
pub fn picking(
  grid: Grid,
  owner: Item,
  list: ListIndex,
  choice: ItemIndex?,
  covered_no: Cell?,
) -> List<Change> {
  var changes = grid.marks.filter_map((cell, is_yes) => {
    is_replaced = is_yes and cell.first == owner and cell.second.list == list
    mark = if cell == covered_no { some(false) } else { none }
    if is_replaced { some(Change { cell, mark }) } else { none }
  })

  if choice is some(index) {
    changes.push(Change { cell: Cell.of(owner, Item { list, index }), mark: true })
  }

  changes
}

// Returns none until every owner has exactly one of everything.
pub fn answer_in(grid: Grid, shape: Shape) -> Matching? {
  var answer = Matching { owners: [shape.items_in(0).map(owner => owner.index)] }
  for list in 1..shape.lists {
    answer.owners.push(shape.items_in(list).filter_map(item => pick(grid, shape, item, 0)))
  }

  if answer.is_one_to_one(shape) { answer } else { none }
}
