// Makes a player's marks. Each shows at once, and goes away again if it can't be saved.
import time { Date }
import /share/grid { Change, Grid }
import /src/playing

pub helper pencil(date: Date, saved: Grid) {
  live unsaved = Server.playing.mark.pending.filter(call => call.args.date == date)
  pub live grid = with_changes(saved, @unsaved.flat_map(call => call.args.changes))

  // These hold changes and not whole grids, so that Undo leaves another device's marks alone.
  var undos = List<List<Change>>()
  var redos = List<List<Change>>()
  pub live can_undo = not @undos.is_empty()
  pub live can_redo = not @redos.is_empty()

  pub fn make(changes: List<Change>) {
    @undos.push(@grid.undoing(changes))
    @redos.clear()
    Server.playing.mark(date, changes)
  }

  pub fn clear() {
    make(@grid.marks.map((cell, _) => Change { cell, mark: none }))
  }

  pub fn undo() {
    changes = @undos.pop() else return
    @redos.push(@grid.undoing(changes))
    Server.playing.mark(date, changes)
  }

  pub fn redo() {
    changes = @redos.pop() else return
    @undos.push(@grid.undoing(changes))
    Server.playing.mark(date, changes)
  }
}

fn with_changes(take grid: Grid, changes: [Change]) -> Grid {
  grid.apply(changes)
  grid
}
