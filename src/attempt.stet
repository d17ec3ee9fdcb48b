// One player's work on one puzzle.
import /share/grid { Grid }

pub data Attempt { grid: Grid = Grid {}, struck_clues: List<Int> = [] }
