import ../testing/small_riddle {
  ann, bo, cat, cy, dog, eleven, fish, nine, small, small_answer, small_clues, ten,
}

expect is_answer(small_answer, small, small_clues)

test "a false clue rules an answer out" {
  clue: Clue = each(
    :together(ann, cat),
    :apart(fish, nine),
    :neither(bo, cat, nine),
    :neither(bo, fish, ten),
    :either(cy, cat, eleven),
    :either(cy, dog, nine),
    :earlier(ann, fish, 2),
    :earlier(ann, dog, 2),
  )
  expect not is_answer(small_answer, small, [clue])
}

test "a matching that shares an item, or leaves one out, is no answer" {
  expect not is_answer(Matching { owners: [[0, 1, 2], [0, 0, 1], [1, 0, 2]] }, small, [])
  expect not is_answer(Matching { owners: [[0, 1, 2], [0, 1, 3], [1, 0, 2]] }, small, [])
  expect not is_answer(Matching { owners: [[0, 1, 2], [2, 0, 1]] }, small, [])
  expect not is_answer(Matching { owners: [] }, small, [])
}
