// A puzzle that was made by hand, for tests that need no server. Ann has the dog and comes at ten,
// Bo has the fish and comes at nine, and Cy has the cat and comes at eleven.
//
// Its words are `vet_theme`, but a scene's puzzle from `vet_recipe` has other clues and another
// answer.
import /share/grid { Item, Shape }
import /share/matching { Matching }
import ../attempt { Attempt, TakenHint }
import ../logic/clues { Clue }
import ../logic/riddle { Riddle }
import ../logic/steps { Fact, Step, yes }
import ./grids { grid_of }

pub const small = Shape { lists: 3, items: 3 }
pub const ann = Item { list: 0, index: 0 }
pub const bo = Item { list: 0, index: 1 }
pub const cy = Item { list: 0, index: 2 }
pub const cat = Item { list: 1, index: 0 }
pub const dog = Item { list: 1, index: 1 }
pub const fish = Item { list: 1, index: 2 }
pub const nine = Item { list: 2, index: 0 }
pub const ten = Item { list: 2, index: 1 }
pub const eleven = Item { list: 2, index: 2 }

pub const small_answer = Matching { owners: [[0, 1, 2], [2, 0, 1], [1, 0, 2]] }

pub const small_clues: List<Clue> = [
  :together(ann, dog),
  :earlier(fish, ann, 2),
  :neither(bo, cat, eleven),
  :either(cy, dog, eleven),
]

pub fn small_riddle() -> Riddle {
  Riddle { shape: small, clues: small_clues, answer: small_answer }
}

// The owners' rows of `small_riddle`.
pub fn whole_answer() -> List<Fact> {
  [yes(ann, dog), yes(ann, ten), yes(bo, fish), yes(bo, nine), yes(cy, cat), yes(cy, eleven)]
}

// As an earlier version saved it. See `Attempt.has_needless_deduction`.
pub fn attempt_with_needless_deduction() -> Attempt {
  grid = grid_of(whole_answer().map(fact => (fact.cell(), true)))
  step = Step { reason: :linked, given: [yes(ann, dog), yes(ann, ten)], found: [yes(dog, ten)] }
  Attempt { grid, hints: 1, last_hint: TakenHint { hint: :deduction(step), grid } }
}
