import /share/grid { Change }
import ./logic/steps { Fact, no, yes }
import ./testing/small_riddle {
  ann, bo, cat, dog, attempt_with_needless_deduction, small, small_answer, small_riddle,
}

fn mark(edit attempt: Attempt, fact: Fact) {
  attempt.grid.apply([Change { cell: fact.cell(), mark: fact.is_yes }])
}

test "asking again is free only while the marks are the same" {
  var attempt = Attempt {}
  for _ in 0..2 { attempt.take_hint(small_riddle()) }
  expect attempt.hints == 1
  mark(edit attempt, no(bo, cat))
  attempt.take_hint(small_riddle())
  expect attempt.hints == 2
}

test "marks that are rubbed out and made again, in another order, are the same marks" {
  var attempt = Attempt {}
  for fact in [no(bo, cat), yes(ann, dog)] { mark(edit attempt, fact) }
  attempt.take_hint(small_riddle())
  attempt.grid = Grid {}
  for fact in [yes(ann, dog), no(bo, cat)] { mark(edit attempt, fact) }
  attempt.take_hint(small_riddle())
  expect attempt.hints == 1
}

test "nor does making them in another order point out a second wrong one for free" {
  var attempt = Attempt {}
  for fact in [yes(bo, cat), no(ann, dog)] { mark(edit attempt, fact) }
  attempt.take_hint(small_riddle())
  attempt.grid = Grid {}
  for fact in [no(ann, dog), yes(bo, cat)] { mark(edit attempt, fact) }
  attempt.take_hint(small_riddle())
  expect attempt.standing_hint(small) == Hint.wrong_mark(yes(bo, cat).cell(), true)
}

test "an earlier version's needless deduction stays until the player asks again, which is free" {
  var attempt = attempt_with_needless_deduction()
  expect attempt.standing_hint(small) is some(:deduction(_))
  attempt.take_hint(small_riddle())
  expect attempt.standing_hint(small) is some(:ready) and attempt.hints == 1
}

test "a hint stands until it's used, whether other marks are right or wrong" {
  var attempt = Attempt {}
  attempt.take_hint(small_riddle())
  mark(edit attempt, each(yes(bo, cat), no(bo, cat)))
  expect attempt.standing_hint(small) is not none
  mark(edit attempt, yes(ann, dog))
  expect attempt.standing_hint(small) is none
}

test "an unused hint goes once the puzzle is solved" {
  var attempt = Attempt {}
  attempt.take_hint(small_riddle())
  attempt.submit(small_riddle(), small_answer)
  expect attempt.standing_hint(small) is none
}
