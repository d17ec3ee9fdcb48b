// The logic of a puzzle, without its words.
import /share/grid { Cell, Shape }
import /share/matching { Matching }
import ./clues { Clue, is_answer }
import ./solver { solve }
import ./steps { all_steps }

// The `where` is checked whenever a Riddle is made or read from the disk, so nothing has to be
// proved about how its clues were chosen.
pub data Riddle { shape: Shape, clues: List<Clue>, answer: Matching }
  where is_answer(answer, shape, clues) and is_solvable(shape, clues)

// Whether steps alone fill the whole grid.
pub fn is_solvable(shape: Shape, clues: [Clue]) -> Bool {
  solve(all_steps(shape, clues)).is_full(shape)
}

// An answer is judged by the clues, which are all that its player had to go on.
pub fn Riddle.accepts(self, submitted: Matching) -> Bool { is_answer(submitted, @shape, @clues) }

// Every puzzle has exactly one answer.
pub proof fn has_one_answer(riddle: Riddle, other: Matching, cell: Cell) {
  claim riddle.accepts(riddle.answer)
  claim if riddle.accepts(other) and riddle.shape.has_cell(cell) {
    other.pairs(cell.first, cell.second) == riddle.answer.pairs(cell.first, cell.second)
  }
}
