import /share/difficulty { Difficulty }
import /share/grid { grid_of }
import ./clues { ann, bo, cat, cy, dog, eleven, small, ten }
import ./generator { Plan, invent }
import ./riddle { small_riddle }
import ./steps { no, yes }

fn hint_for(marks: [Fact]) -> Hint {
  next_hint(small_riddle(), grid_of(marks.map(fact => (fact.cell(), fact.is_yes))))
}

test "an empty grid's hint is the clue that gives a yes" {
  expect hint_for([]) == :deduction(Step { reason: :clue(0), given: [], found: [yes(ann, dog)] })
}

test "a wrong yes or no is pointed out, though there are deductions to make" {
  wrong = each(yes(bo, cat), no(cy, cat))
  expect hint_for([yes(ann, dog), wrong]) == :wrong_mark(wrong.cell(), wrong.is_yes)
}

test "a hint builds on the noes that a yes crosses out" {
  expect hint_for([yes(ann, dog)])
    == :deduction(Step { reason: :clue(3), given: [no(cy, dog)], found: [yes(cy, eleven)] })
}

test "a hint builds on right marks that the player only guessed" {
  marks = [yes(ann, dog), yes(cy, eleven), yes(dog, ten)]
  expect hint_for(marks) == :deduction(Step {
    reason: :linked,
    given: [yes(ann, dog), yes(dog, ten)],
    found: [yes(ann, ten)],
  })
}

test "hints alone reach the answer" (seed: Int, difficulty: Difficulty) {
  riddle = invent(Plan { shape: small, ordered: [2], difficulty }, seed)
  yeses = walkthrough(riddle).flat_map(step => step.found).filter(fact => fact.is_yes)
  expect yeses.size == 9 and yeses.all(fact => fact.is_true_of(riddle.answer))
  expect next_hint(riddle, grid_of(yeses.map(fact => (fact.cell(), true)))) == :all_done
}
