// Makes a player's marks. Each shows at once, and goes away again if it can't be saved.
import time { Date }
import /share/grid { Change, Grid }
import /src/playing

pub helper pencil(date: Date, saved: Grid) {
  live unsaved = Server.playing.mark.pending.filter(call => call.args.date == date)
  pub live grid = with_changes(saved, @unsaved.flat_map(call => call.args.changes))

  pub fn make(changes: List<Change>) { Server.playing.mark(date, changes) }
}

fn with_changes(take grid: Grid, changes: [Change]) -> Grid {
  grid.apply(changes)
  grid
}
