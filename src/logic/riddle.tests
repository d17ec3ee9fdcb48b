import ../testing/small_riddle { small, small_answer, small_clues, small_riddle }

test "a puzzle accepts its answer, and no other" {
  expect small_riddle().accepts(small_answer)
  expect not small_riddle().accepts(Matching { owners: [[0, 1, 2], [2, 0, 1], [0, 1, 2]] })
  expect not small_riddle().accepts(Matching { owners: [] })
}

test "clues that leave a choice don't make a puzzle" {
  expect not is_solvable(small, small_clues[..each(0..4)])
}
