// Puzzles of every size, for testing that the English says what the logic does.
import /share/difficulty { Difficulty }
import /share/grid { Shape }
import /share/theme { Theme, ThemeList }
import ../desk { Recipe, puzzle_from }
import ../state { Puzzle }
import ../wording
import ./english_reader { Reader }
import ./puzzles { march }

// These words are awkward on purpose. Names have spaces, accents and small initials, and some begin
// others. One wording starts with its item, one ends in a full stop, and two lists are in order.
const awkward_lists: List<ThemeList> = [
  ThemeList { name: "Guests", items: ["Ann", "Ann Marie", "émile", "Bo Jr.", "de Vries"] },
  ThemeList {
    name: "Times",
    items: ["1", "10", "10:30", "11", "11:05"],
    phrase: "comes at _ a.m.",
    comparison: "comes before",
  },
  ThemeList {
    name: "Turns",
    items: ["sings", "juggles", "tap dances", "mimes", "yodels"],
    phrase: "_ on stage",
  },
  ThemeList {
    name: "Floors",
    items: ["top", "third", "second", "first", "ground"],
    phrase: "is on the _ floor",
    comparison: "is higher up than",
  },
]

pub fn awkward_recipe(shape: Shape, difficulty: Difficulty, seed: Int) -> Recipe {
  lists =
    awkward_lists[..shape.lists].map(list => ThemeList { ..list, items: list.items[..shape.items] })
  Recipe { date: march(1), theme: Theme { title: "The hotel", lists }, difficulty, seed }
}

pub fn awkward_puzzle(shape: Shape, difficulty: Difficulty, seed: Int) -> Puzzle {
  puzzle_from(awkward_recipe(shape, difficulty, seed))
}

pub fn reader_of(theme: Theme) -> Reader { Reader(theme, wording.order_notes(theme)) }
