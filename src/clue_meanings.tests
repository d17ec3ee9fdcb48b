// Tests that each clue's English says what its logic does.
import random
import server/scenarios
import /share/difficulty { Difficulty }
import /share/grid { Item, ListIndex, Shape }
import /share/matching { Matching }
import /share/theme { Theme }
import ./desk
import ./logic/clues { Clue }
import ./main { play }
import ./state { Puzzle }
import ./testing/accounts { joined, signed_in }
import ./testing/awkward_puzzles { awkward_puzzle, awkward_recipe, reader_of }
import ./testing/matchings { all_matchings }
import ./testing/players { progress_of, solve_from_clues }
import ./wording

// The largest puzzle has 1.7 million matchings, so this draws some.
fn some_matchings(shape: Shape, seed: Int) -> List<Matching> {
  var rng = random.new(seed), matchings = List<Matching>()
  var owners = List.filled(shape.lists, shape.items_in(0).map(owner => owner.index))
  for _ in 0..200 {
    for list in 1..shape.lists { rng.shuffle(edit owners[list]) }
    matchings.push(Matching { owners })
  }

  matchings
}

// The clues that can't be read in just one way, or whose words and logic disagree in some world.
fn misworded(theme: Theme, shape: Shape, clues: [Clue], worlds: [Matching]) -> List<Text> {
  reader = reader_of(theme)
  clues.filter_map(clue => {
    text = wording.clue_text(theme, clue)
    is_right = reader.sentence(text) is some(meaning)
      and worlds.all(world => meaning.holds_in(world) == clue.is_true_of(shape, world))
    if is_right { none } else { some(text) }
  })
}

test "a drawn puzzle's clues say what their logic does" (
  shape: Shape,
  difficulty: Difficulty,
  seed: Int,
) {
  Puzzle { theme, riddle, .. } = awkward_puzzle(shape, difficulty, seed)
  expect misworded(theme, shape, riddle.clues, some_matchings(shape, seed) + [riddle.answer]) == []
}

fn clues_about(item: Item, shape: Shape, ordered: [ListIndex]) -> List<Clue> {
  others = shape.all_items().filter(other => other.list != item.list)
  var found = List<Clue>()
  for a in others {
    found.append([:together(item, a), :apart(item, a)])
    for b in others.filter(b => b != a) {
      found.append([:neither(item, a, b), :either(item, a, b)])
    }

    for list in ordered { found.push(:earlier(item, a, list)) }
  }

  found
}

test "every clue that four lists of three allow says what its logic does, of every matching" {
  shape = Shape { lists: 4, items: 3 }
  possible = clues_about(each(shape.all_items()), shape, ordered: [1, 3])
  expect misworded(awkward_recipe(shape, :medium, 1).theme, shape, possible, all_matchings(shape))
    == []
}

test "the English that a player is sent has exactly one answer, which the server accepts" (
  difficulty: Difficulty,
  seed: Int,
) with scenarios {
  (lists, items) = each((2, 5), (3, 4), (4, 3))
  shape = Shape { lists, items }
  play(() => {
    signed_in("admin").send(Server.desk.schedule(awkward_recipe(shape, difficulty, seed)))
    ann = joined("ann")
    solve_from_clues(ann, 1)
    expect progress_of(ann).is_solved
  })
}
