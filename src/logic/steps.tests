import ../testing/small_riddle { ann, bo, cat, dog, eleven, fish, nine, small, ten }

// What a clue gives from exactly these marks.
fn found_from(clue: Clue, given: List<Fact>) -> List<Fact> {
  steps = all_steps(small, [clue]).filter(step => step.reason is :clue(_) and step.given == given)
  steps.flat_map(step => step.found)
}

test "of two owners in order, the later isn't first and the earlier isn't last" {
  expect found_from(:earlier(bo, ann, 2), []) == [no(ann, nine), no(bo, eleven)]
  expect found_from(:earlier(bo, ann, 2), [no(bo, nine)]) == [no(ann, nine), no(ann, ten)]
}

test "a choice within one list rules out the rest, and is settled by a no" {
  expect found_from(:either(ann, cat, dog), []) == [no(ann, fish)]
  expect found_from(:either(ann, cat, dog), [no(ann, cat)]) == [yes(ann, dog)]
}

test "a choice across two lists keeps its two sides apart" {
  expect found_from(:either(ann, cat, ten), []) == [no(cat, ten)]
  expect found_from(:either(ann, cat, ten), [yes(ann, ten)]) == [no(ann, cat)]
}
