import /share/difficulty { Difficulty }
import ../testing/grids { grid_of }
import ../testing/matchings { all_matchings }
import ../testing/small_riddle {
  ann, bo, cat, cy, dog, eleven, fish, nine, small, small_riddle, ten, whole_answer,
}
import ./generator { Plan, invent }
import ./steps { no, yes }

fn hint_for(marks: [Fact]) -> Hint {
  next_hint(small_riddle(), grid_of(marks.map(fact => (fact.cell(), fact.is_yes))))
}

test "an empty grid's hint is the clue that gives a yes" {
  expect hint_for([]) == :deduction(Step { reason: :clue(0), given: [], found: [yes(ann, dog)] })
}

test "a wrong yes or no is pointed out, though there are deductions to make" {
  wrong = each(yes(bo, cat), no(cy, cat))
  expect hint_for([yes(ann, dog), wrong]) == :wrong_mark(wrong.cell(), wrong.is_yes)
}

test "a hint builds on the noes that a yes crosses out" {
  expect hint_for([yes(ann, dog)])
    == :deduction(Step { reason: :clue(3), given: [no(cy, dog)], found: [yes(cy, eleven)] })
}

test "a hint builds on right marks that the player only guessed" {
  marks = [yes(ann, dog), yes(cy, eleven), yes(dog, ten)]
  expect hint_for(marks) == :deduction(Step {
    reason: :linked,
    given: [yes(ann, dog), yes(dog, ten)],
    found: [yes(ann, ten)],
  })
}

test "the whole right answer is ready, with the lower block blank or marked" {
  lower: List<Fact> = [no(cat, ten), yes(dog, ten), yes(fish, nine), yes(cat, eleven)]
  expect hint_for(whole_answer() + lower[..each(0..=4)]) == :ready
}

test "an answer that lacks any one yes isn't ready, though the lower block has all of its own" {
  var marks = whole_answer()
  _ = marks.remove(each(0..6))
  expect hint_for(marks + [yes(dog, ten), yes(fish, nine), yes(cat, eleven)]) is :deduction(_)
}

test "a wrong mark is pointed out, though the owners' rows hold the whole right answer" {
  wrong = each(yes(cat, nine), no(dog, ten), yes(ann, cat))
  expect hint_for(whole_answer() + [wrong]) == :wrong_mark(wrong.cell(), wrong.is_yes)
}

test "of all the whole answers, only the right one is ready" {
  riddle = small_riddle()
  for matching in all_matchings(small) {
    rows = small.cells().filter(it => it.first.list == 0 and matching.pairs(it.first, it.second))
    hint = next_hint(riddle, grid_of(rows.map(cell => (cell, true))))
    expect if matching == riddle.answer { hint is :ready } else { hint is :wrong_mark(_, _) }
  }
}

fn is_owners_yes(fact: Fact) -> Bool { fact.is_yes and fact.cell().first.list == 0 }

test "hints alone reach the answer, and stop at its last yes" (
  shape: Shape,
  seed: Int,
  difficulty: Difficulty,
) {
  riddle = invent(Plan { shape, ordered: [1], difficulty }, seed)
  taken = walkthrough(riddle)
  found = taken.flat_map(step => step.found)
  expect found.all(fact => fact.is_true_of(riddle.answer))
  expect found.count(is_owners_yes) == shape.items * (shape.lists - 1)
  expect taken[taken.size - 1].found.any(is_owners_yes)
  expect next_hint(riddle, grid_of(found.map(fact => (fact.cell(), fact.is_yes)))) == :ready
}
