// The buttons and the help line that go with the grid.
import icons { Icon }
import widgets/shortcuts { Command }
import ./pencil { pencil }

pub type Shortcut = undo | redo

pub const commands: List<Command<Shortcut>> = [
  Command { id: Shortcut.undo, label: "Undo", keys: "mod+z" },
  Command { id: Shortcut.redo, label: "Redo", keys: "mod+shift+z" },
]

pub view Toolbar(marks: pencil) {
  <div class="row toolbar">
    <h2>"Your grid"</h2>
    <button
      class="ghost icon end"
      aria-label="Undo"
      data-tip="Undo"
      disabled={not marks.can_undo}
      on.click={marks.undo()}
    >
      <Icon name={icons.undo_2}/>
    </button>
    <button
      class="ghost icon"
      aria-label="Redo"
      data-tip="Redo"
      disabled={not marks.can_redo}
      on.click={marks.redo()}
    >
      <Icon name={icons.redo_2}/>
    </button>
    <button class="ghost" disabled={marks.grid.marks.is_empty()} on.click={marks.clear()}>
      <Icon name={icons.eraser}/>"Clear"
    </button>
  </div>
}

pub view GridHelp() {
  <p class="muted help">
    "Press a cell once for no, and twice for yes. Your marks are saved as you go, and only you can see them."
    <span class="wide-only">
      " You can also use the arrows, with " <kbd>"Y"</kbd> " and " <kbd>"N"</kbd> "."
    </span>
  </p>
}
