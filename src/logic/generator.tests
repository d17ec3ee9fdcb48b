import ../testing/matchings { all_matchings }

fn plan_for(shape: Shape, difficulty: Difficulty) -> Plan {
  Plan { shape, ordered: [1], difficulty }
}

// This finds the answers by trying every matching, and so shares nothing with the solver.
fn answers_by_search(riddle: Riddle) -> List<Matching> {
  matchings = all_matchings(riddle.shape)
  matchings.filter(matching => riddle.clues.all(clue => clue.is_true_of(riddle.shape, matching)))
}

test "a search of every matching finds only the hidden one" {
  (lists, items) = each((2, 3), (2, 5), (3, 3), (3, 4), (4, 3))
  riddle = invent(plan_for(Shape { lists, items }, each(Difficulty.all)), each(0..6))
  expect answers_by_search(riddle) == [riddle.answer]
}

test "any seed gives a puzzle that needs all of its clues" (seed: Int, difficulty: Difficulty) {
  riddle = invent(plan_for(Shape { lists: 3, items: 3 }, difficulty), seed)
  for spare in riddle.clues {
    expect not is_solvable(riddle.shape, riddle.clues.filter(clue => clue != spare))
  }
}

test "the largest puzzle can be invented, with few enough clues to read" {
  riddle = invent(plan_for(Shape { lists: 4, items: 5 }, each(Difficulty.all)), 7)
  expect riddle.clues.size <= 25
}

test "a seed decides the puzzle" {
  plan = plan_for(Shape { lists: 3, items: 4 }, :medium)
  expect invent(plan, 1) == invent(plan, 1)
  expect invent(plan, 1).answer != invent(plan, 2).answer
}

test "gentle clues are plain, and tricky ones never give a match away" {
  (shape, seed) = (Shape { lists: 3, items: 4 }, each(0..5))
  gentle = invent(plan_for(shape, :gentle), seed)
  expect gentle.clues.all(clue => clue is :together(_, _) | :apart(_, _) | :neither(_, _, _))
  expect not invent(plan_for(shape, :tricky), seed).clues.any(clue => clue is :together(_, _))
}

// The clues from which a yes follows with no help from any other.
fn giveaways(riddle: Riddle) -> List<Clue> {
  riddle.clues.filter(
    clue => solve(all_steps(riddle.shape, [clue])).marks.any((_, is_yes) => is_yes)
  )
}

test "a tricky clue doesn't rule out two of three items" {
  expect giveaways(invent(plan_for(Shape { lists: 2, items: 3 }, :tricky), 0)) == []
}

test "no clue of any tricky puzzle settles a match by itself" (shape: Shape, seed: Int) {
  expect giveaways(invent(plan_for(shape, :tricky), seed)) == []
}

test "only a list that's in order is compared" {
  riddle = invent(plan_for(Shape { lists: 3, items: 4 }, :tricky), each(0..5))
  expect not riddle.clues.any(clue => clue is :earlier(_, _, list) and list != 1)
}
