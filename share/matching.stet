// A full answer to a puzzle: who owns what.
import ./grid { Cell, Grid, Item, ItemIndex, ListIndex, Shape }

// `owners[list][index]` says who has that item.
pub data Matching { owners: List<List<ItemIndex>> }

pub fn Matching.owner_of(self, item: Item) -> ItemIndex? {
  owners = try @owners.get(item.list)
  owners.get(item.index)
}

// Whether two items belong to the same owner.
pub fn Matching.pairs(self, a: Item, b: Item) -> Bool { @owner_of(a) == @owner_of(b) }

// Whether two answers pair the same items, though they may number the owners differently.
pub fn Matching.is_same_answer(self, other: Matching, shape: Shape) -> Bool {
  claim result == every cell: Cell {
    if shape.has_cell(cell) {
      @pairs(cell.first, cell.second) == other.pairs(cell.first, cell.second)
    }
  }

  shape.cells().all(cell => @pairs(cell.first, cell.second) == other.pairs(cell.first, cell.second))
}

// Whether each item goes with exactly one item of every list.
pub fn Matching.is_one_to_one(self, shape: Shape) -> Bool {
  claim result == (@has_shape(shape) and @nothing_is_shared(shape) and @nothing_is_left(shape))

  items = shape.all_items()
  @has_shape(shape)
    and items.all(a => items.all(b => a.list != b.list or a == b or not @pairs(a, b)))
    and items.all(a => items.all(b => @partner(shape, a, b.list) is not none))
}

pub fn Matching.has_shape(self, shape: Shape) -> Bool {
  @owners.size == shape.lists and @owners.all(owners => owners.size == shape.items)
}

pub spec fn Matching.nothing_is_shared(self, shape: Shape) -> Bool {
  every a: Item {
    every b: Item {
      if shape.has_item(a) and shape.has_item(b) and a.list == b.list and @pairs(a, b) { a == b }
    }
  }
}

pub spec fn Matching.nothing_is_left(self, shape: Shape) -> Bool {
  every item: Item {
    every list in 0..shape.lists {
      if shape.has_item(item) { @partner(shape, item, list) is not none }
    }
  }
}

// The item of a list that goes with this one.
pub fn Matching.partner(self, shape: Shape, item: Item, list: ListIndex) -> Item? {
  claim match result {
    some(found) => found.list == list and found.index < shape.items and @pairs(item, found)
    none => every index in 0..shape.items { not @pairs(item, Item { list, index }) }
  }

  shape.items_in(list).first_where(other => @pairs(item, other))
}

// Whether all of a grid's marks are right, if this is the answer.
pub spec fn agrees(grid: Grid, answer: Matching) -> Bool {
  every cell, mark in grid.marks { mark == answer.pairs(cell.first, cell.second) }
}
