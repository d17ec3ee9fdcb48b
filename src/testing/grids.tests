// Short ways to write cells and marks.
import /share/grid { Cell, Grid, Item, ItemIndex, ListIndex }

// The cell where an owner meets an item of another list.
pub fn cell_at(owner: ItemIndex, list: ListIndex, index: ItemIndex) -> Cell {
  Cell { first: Item { list: 0, index: owner }, second: Item { list, index } }
}

pub fn grid_of(marks: [(Cell, Bool)]) -> Grid { Grid { marks: Map.of(marks, pair => pair) } }
