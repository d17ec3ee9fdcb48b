// Reads a player's answer off the yeses in the owners' rows, so that nothing is entered twice.
import /share/grid { Cell, Change, Grid, Item, ItemIndex, ListIndex, Shape }
import /share/matching { Matching }

// The item of a list that has the only yes with this one.
pub fn pick(grid: Grid, shape: Shape, item: Item, list: ListIndex) -> ItemIndex? {
  yeses = shape.items_in(list).filter(other => grid.mark(Cell.of(item, other)) == true)
  if yeses is [only] { only.index } else { none }
}

// The changes that give an owner an item, or nothing from that list. They take it from anyone else.
pub fn picking(grid: Grid, owner: Item, list: ListIndex, choice: ItemIndex?) -> List<Change> {
  chosen = choice.map(index => Item { list, index })
  var changes = grid.marks.filter_map((cell, is_yes) => {
    is_in_block = cell.first.list == 0 and cell.second.list == list
    is_replaced = is_yes and is_in_block and (cell.first == owner or chosen == cell.second)
    if is_replaced { some(Change { cell, mark: none }) } else { none }
  })

  if chosen is some(item) {
    changes.push(Change { cell: Cell.of(owner, item), mark: true })
  }

  changes
}

// Returns none until every owner has exactly one of everything.
pub fn answer_in(grid: Grid, shape: Shape) -> Matching? {
  var answer = Matching { owners: [shape.items_in(0).map(owner => owner.index)] }
  for list in 1..shape.lists {
    answer.owners.push(shape.items_in(list).filter_map(item => pick(grid, shape, item, 0)))
  }

  if answer.is_one_to_one(shape) { answer } else { none }
}
