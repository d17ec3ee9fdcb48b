// The grid. A click goes from blank to no to yes, and the keys work as the help line says.
import icons { Icon }
import /share/grid { Cell, Change, Grid, Item, Shape }
import /share/theme { Theme }
import /src/playing { Advice, Sheet }
import ./staircase { Staircase }

pub view GridView(sheet: Sheet, grid: Grid, advice: Advice?, on.mark: Change) {
  live stairs = Staircase(sheet.shape)
  live shown = grid.crossed_out(sheet.shape)
  var cursor = (0, 0)  // The row and column of the one cell that the Tab key stops at.
  var pointed: Cell? = none

  fn move(down: Int, across: Int) {
    (row, column) = (@cursor.0 + down, @cursor.1 + across)
    if @stairs.cell_at(row, column) is not none { Window.focus("cell-{row}-{column}") }
  }

  <div id="grid" class="scroller">
    <table
      aria-label="Grid"
      class.has-mistake={advice?.is_warning == true}
      style.--columns="{@stairs.columns.size}"
      on.pointerleave={@pointed = none}
      on.keydown.up.prevent={move(-1, 0)}
      on.keydown.down.prevent={move(1, 0)}
      on.keydown.left.prevent={move(0, -1)}
      on.keydown.right.prevent={move(0, 1)}
    >
      <ColumnHeads theme={sheet.theme} columns={@stairs.columns} pointed={@pointed}/>
      <tbody>
        for row, side in @stairs.rows key row {
          <tr
            class.block-top={side.index == 0}
            class.block-bottom={side.index == sheet.shape.items - 1}
          >
            <ItemHead scope="row" theme={sheet.theme} item={side} pointed={@pointed}/>
            for column, top in @stairs.columns key column {
              cell = @stairs.cell_at(row, column) else continue
              <td
                class.block-left={top.index == 0}
                class.block-right={top.index == sheet.shape.items - 1}
              >
                <CellButton
                  id="cell-{row}-{column}"
                  label="{sheet.theme.name_of(cell.first)} and {sheet.theme.name_of(cell.second)}"
                  look={look_of(cell, grid, @shown)}
                  class.given={advice?.given.has(cell) == true}
                  class.target={advice?.changes.any(change => change.cell == cell) == true}
                  tabindex={if @cursor == (row, column) { 0 } else { -1 }}
                  on.focus={(@cursor, @pointed) = ((row, column), cell)}
                  on.pointerenter={@pointed = cell}
                  on.mark={on.mark(Change { cell, mark: value })}
                />
              </td>
            }
          </tr>
        }
      </tbody>
    </table>
  </div>
}

pub fn show_grid() { Window.scroll_into_view("grid") }

// The grid goes first, so that the column's name shows too if there's room.
pub fn go_to_cell(shape: Shape, cell: Cell) {
  (row, column) = Staircase(shape).place_of(cell) else panic("the cell is in this grid")
  show_grid()
  Window.scroll_into_view("cell-{row}-{column}")
  Window.focus("cell-{row}-{column}")
}

view ColumnHeads(theme: Theme, columns: [Item], pointed: Cell?) {
  <thead>
    <tr>
      <td rowspan="2"></td>
      for list in 1..theme.lists.size {
        <th class="list-name list-{list}" colspan={theme.lists[list].items.size}>
          {theme.lists[list].name}
        </th>
      }
    </tr>
    <tr>
      for column, item in columns key column {
        <ItemHead scope="col" theme={theme} item={item} pointed={pointed}/>
      }
    </tr>
  </thead>
}

view ItemHead(theme: Theme, item: Item, pointed: Cell?, ...th) {
  <th
    class="list-{item.list}"
    class.pointed={pointed?.first == item or pointed?.second == item}
    ...
  >
    <span>{theme.name_of(item)}</span>
  </th>
}

// `next` is the mark that a click makes.
table Look    | description: Str                   | next: Bool? {
  blank       | "blank"                            | false
  crossed_out | "no, because of a yes"             | false
  no          | "no"                               | true
  yes         | "yes"                              | none
  clashing    | "yes, but it clashes with another" | none
}

fn look_of(cell: Cell, grid: Grid, shown: Grid) -> Look {
  match grid.mark(cell) {
    some(true) => if grid.has_rival_yes(cell) { :clashing } else { :yes }
    some(false) => :no
    none => if shown.mark(cell) is none { :blank } else { :crossed_out }
  }
}

view CellButton(label: Str, look: Look, on.mark: Bool?, ...button) {
  <button
    type="button"
    class="plain cell mark-{look.name}"
    aria-label="{label}: {look.description}"
    on.click={on.mark(look.next)}
    on.contextmenu.prevent={on.mark(if look is :yes | :clashing { none } else { true })}
    on.keydown={
      if event.ctrl or event.meta or event.alt { return }
      match event.key {
        "y" | "Y" => on.mark(true)
        "n" | "N" | "x" | "X" => on.mark(false)
        "Backspace" | "Delete" => on.mark(none)
        else => {}
      }
    }
    ...
  >
    match look {
      :yes | :clashing => <Icon name={icons.check}/>
      :no | :crossed_out => <Icon name={icons.x}/>
      :blank => {}
    }
  </button>
}
