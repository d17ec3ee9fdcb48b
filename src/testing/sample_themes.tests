// The themes that tests share.
import /share/grid { max_items, max_lists }
import /share/theme { Theme, ThemeList }
import ../proofreading { max_name, max_phrase, max_story, max_title, proofread }
import ../themes { Outline }

// Two different puzzles have these words, each with its own answer: the one in small_riddle.tests,
// which was made by hand, and the one that a scene's server invents from `vet_recipe`.
pub const vet_theme = Theme {
  title: "At the vet",
  lists: [
    ThemeList { name: "Owners", items: ["Ann", "Bo", "Cy"] },
    ThemeList { name: "Pets", items: ["cat", "dog", "fish"], phrase: "owns the _" },
    ThemeList {
      name: "Times",
      items: ["nine", "ten", "eleven"],
      phrase: "comes at _",
      comparison: "comes before",
    },
  ],
}

// The vet's lists, under another title.
pub fn titled(title: Str) -> Outline {
  Outline { theme: Theme { ..vet_theme, title }, difficulty: :medium }
}

pub fn auction() -> Outline {
  bids = ThemeList {
    name: "Bids",
    items: ["$4,000", "$3,000", "$2,000", "$1,000"],
    phrase: "bids _",
    comparison: "bids more than",
  }

  lists = [ThemeList { name: "Bidders", items: ["Al", "Bo", "Cy", "Di"] }, bids]
  Outline { theme: Theme { title: "Auction", lists }, difficulty: :tricky }
}

// The largest theme that an editor can enter, with every text filled out to its limit by `letter`.
pub fn largest_theme(letter: Str) -> Theme {
  lists = List.filled_by(max_lists, list => ThemeList {
    name: "{list}" + letter.repeat(max_name - 1),
    items: List.filled_by(max_items, index => "{list}{index}" + letter.repeat(max_name - 2)),
    phrase: letter.repeat(max_phrase - 2) + " _",
    comparison: "{list}" + letter.repeat(max_phrase - 1),
  })

  proofread(Theme { title: letter.repeat(max_title), story: letter.repeat(max_story), lists })
}

// For trying negative words.
pub fn dinner(phrase: Str, comparison: Str = "") -> Theme {
  guests = ThemeList { name: "Guests", items: ["Ann", "Bo", "Cy", "Di"] }
  diets = ThemeList { name: "Diets", items: ["nuts", "eggs", "fish", "milk"], phrase, comparison }
  Theme { title: "Not a clue", lists: [guests, diets] }
}

pub fn negative_refusal(list: Str, word: Str) -> Text {
  "“{word}” would make the clues for “{list}” misleading. Say it positively, as in “avoids _”."
}
