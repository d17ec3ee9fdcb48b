// Tests that each clue's English says what its logic does.
import random
import server/scenarios
import /share/difficulty { Difficulty }
import /share/grid { Item, ListIndex, Shape }
import /share/matching { Matching }
import /share/theme { Theme, ThemeList }
import ./desk { Recipe, puzzle_from }
import ./logic/clues { Clue }
import ./logic/generator { all_matchings }
import ./main { play }
import ./playing { progress_of }
import ./reading { Reader }
import ./state { Puzzle }
import ./testing/accounts { joined, signed_in }
import ./testing/puzzles { march }
import ./wording

// These words are awkward on purpose. Names have spaces, accents and small initials, and some begin
// others. One wording starts with its item, one ends in a full stop, and two lists are in order.
const awkward_lists: List<ThemeList> = [
  ThemeList { name: "Guests", items: ["Ann", "Ann Marie", "émile", "Bo Jr.", "de Vries"] },
  ThemeList {
    name: "Times",
    items: ["1", "10", "10:30", "11", "11:05"],
    phrase: "comes at _ a.m.",
    comparison: "comes before",
  },
  ThemeList {
    name: "Turns",
    items: ["sings", "juggles", "tap dances", "mimes", "yodels"],
    phrase: "_ on stage",
  },
  ThemeList {
    name: "Floors",
    items: ["top", "third", "second", "first", "ground"],
    phrase: "is on the _ floor",
    comparison: "is higher up than",
  },
]

fn recipe(shape: Shape, difficulty: Difficulty, seed: Int) -> Recipe {
  lists =
    awkward_lists[..shape.lists].map(list => ThemeList { ..list, items: list.items[..shape.items] })
  Recipe { date: march(1), theme: Theme { title: "The hotel", lists }, difficulty, seed }
}

pub fn drawn_puzzle(shape: Shape, difficulty: Difficulty, seed: Int) -> Puzzle {
  puzzle_from(recipe(shape, difficulty, seed))
}

pub fn reader_of(theme: Theme) -> Reader { Reader(theme, wording.order_notes(theme)) }

// The largest puzzle has 1.7 million matchings, so this draws some.
pub fn some_matchings(shape: Shape, seed: Int) -> List<Matching> {
  var rng = random.new(seed), matchings = List<Matching>()
  var owners = List.filled(shape.lists, shape.items_in(0).map(owner => owner.index))
  for _ in 0..200 {
    for list in 1..shape.lists { rng.shuffle(edit owners[list]) }
    matchings.push(Matching { owners })
  }

  matchings
}

// The clues that can't be read in just one way, or whose words and logic disagree in some world.
fn misworded(theme: Theme, shape: Shape, clues: [Clue], worlds: [Matching]) -> List<Text> {
  reader = reader_of(theme)
  clues.filter_map(clue => {
    text = wording.clue_text(theme, clue)
    is_right = reader.sentence(text) is some(meaning)
      and worlds.all(world => meaning.holds_in(world) == clue.is_true_of(shape, world))
    if is_right { none } else { some(text) }
  })
}

test "a drawn puzzle's clues say what their logic does" (
  shape: Shape,
  difficulty: Difficulty,
  seed: Int,
) {
  Puzzle { theme, riddle, .. } = drawn_puzzle(shape, difficulty, seed)
  expect misworded(theme, shape, riddle.clues, some_matchings(shape, seed) + [riddle.answer]) == []
}

fn clues_about(item: Item, shape: Shape, ordered: [ListIndex]) -> List<Clue> {
  others = shape.all_items().filter(other => other.list != item.list)
  var found = List<Clue>()
  for a in others {
    found.append([:together(item, a), :apart(item, a)])
    for b in others.filter(b => b != a) {
      found.append([:neither(item, a, b), :either(item, a, b)])
    }

    for list in ordered { found.push(:earlier(item, a, list)) }
  }

  found
}

test "every clue that four lists of three allow says what its logic does, of every matching" {
  shape = Shape { lists: 4, items: 3 }
  possible = clues_about(each(shape.all_items()), shape, ordered: [1, 3])
  expect misworded(recipe(shape, :medium, 1).theme, shape, possible, all_matchings(shape)) == []
}

test "the English that a player is sent has exactly one answer, which the server accepts" (
  difficulty: Difficulty,
  seed: Int,
) with scenarios {
  (lists, items) = each((2, 5), (3, 4), (4, 3))
  shape = Shape { lists, items }
  play(() => {
    signed_in("admin").send(Server.desk.schedule(recipe(shape, difficulty, seed)))
    ann = joined("ann")
    sheet = ann.send(Server.playing.sheet(march(1)))
    reader = Reader(sheet.theme, sheet.order_notes)
    meanings = sheet.clues.filter_map(text => reader.sentence(text))
    expect meanings.size == sheet.clues.size

    answers = all_matchings(shape).filter(world => meanings.all(it => it.holds_in(world)))
    expect answers.size == 1
    ann.send(Server.playing.submit(march(1), answers[0]))
    expect progress_of(ann).is_solved
  })
}
