// Makes a theme into a puzzle, for an editor or for a stand-in.
import /share/difficulty { Difficulty }
import /share/grid { ListIndex }
import /share/theme { Theme }
import ./logic/generator { Plan, invent }
import ./state { Puzzle }

// The theme has to have been proofread. The same arguments always give the same puzzle.
pub fn invent_puzzle(theme: Theme, difficulty: Difficulty, seed: Int) -> Puzzle {
  shape = theme.shape() else panic("a proofread theme makes a grid")
  var ordered = List<ListIndex>()
  for position, list in theme.lists {
    if not list.comparison.is_empty() { ordered.push(position) }
  }

  Puzzle {
    theme,
    difficulty,
    seed,
    riddle: Frozen.of(invent(Plan { shape, ordered, difficulty }, seed)),
  }
}
