// Checks what an editor has typed. Besides making a grid, it has to give clues that can be read in
// only one way, or a puzzle could have one answer in its logic and two in its words.
import calls
import unicode
import /share/grid { max_items, max_lists, min_items, min_lists }
import /share/theme { Theme, ThemeList }
import /share/tidying { is_unseen, tidy, tidy_lists }
import ./wording

pub const max_title = 60
pub const max_story = 300
pub const max_name = 16
pub const max_phrase = 40
const negatives: List<Text> = ["not", "no", "never", "cannot", "neither", "nor", "without"]
const negative_endings: List<Text> = ["n't", "n’t", "n‘t"]

// Returns the theme without stray spaces, or fails with the first thing that has to be put right.
pub fn proofread(typed: Theme) -> Theme {
  claim if succeeds { is_positive(result) }

  theme = Theme { title: tidy(typed.title), story: tidy(typed.story), lists: tidy_lists(typed) }
  check_filled(theme.title, max_title, "Give the puzzle a title")
  if theme.story.char_count() > max_story {
    fail calls.invalid("Keep the story to {max_story} characters.")
  }

  if not (min_lists <= theme.lists.size <= max_lists) {
    fail calls.invalid("A puzzle needs {min_lists} to {max_lists} lists.")
  }

  for index, list in theme.lists {
    check_filled(list.name, max_name, "Give list {index + 1} a name")
    check_items(list, theme.lists[0])
    if index > 0 { check_wording(list) }
  }

  check_positive(theme)
  check_distinct(theme.lists.map(list => list.name), "Each list needs its own name.")
  check_distinct(theme.lists.flat_map(list => list.items), "Each item needs its own name.")
  check_distinct(theme.lists.map(list => list.comparison), "Compare each list in its own words.")
  check_one_meaning(theme)
  theme
}

// Texts have the same look if they differ only in case, in their kinds of space, or in characters
// that can't be seen.
fn look_of(text: Str) -> Text {
  var shown = ""
  for cluster in unicode.graphemes(text) {
    // After a black flag, such characters say whose flag it is.
    is_flag = cluster.starts_with("🏴")
    for letter in cluster.chars {
      if is_flag or not is_unseen(letter) { shown.push_char(letter) }
    }
  }

  unicode.name_key(unicode.words(shown).join(" "))
}

fn check_filled(text: Str, limit: Int, request: Str) {
  if text.is_empty() or text.char_count() > limit {
    fail calls.invalid("{request} of up to {limit} characters.")
  }
}

fn check_items(list: ThemeList, owners: ThemeList) {
  count = owners.items.size
  if not (min_items <= count <= max_items) {
    fail calls.invalid("“{owners.name}” needs {min_items} to {max_items} items.")
  }

  if list.items.size != count {
    fail calls.invalid("“{list.name}” needs {count} items, the same as “{owners.name}”.")
  }

  for item in list.items {
    check_filled(item, max_name, "Give each item in “{list.name}” a name")
  }
}

fn check_wording(list: ThemeList) {
  if list.phrase.bytes.count(byte => byte == '_') != 1 {
    fail calls.invalid(
      "The wording for “{list.name}” needs one _ for the item, as in “owns the _”."
    )
  }

  if max(list.phrase.char_count(), list.comparison.char_count()) > max_phrase {
    fail calls.invalid("Keep each wording for “{list.name}” to {max_phrase} characters.")
  }
}

fn check_positive(theme: Theme) {
  claim succeeds == is_positive(theme)

  for list in theme.lists {
    words = unicode.words(list.phrase) + unicode.words(list.comparison)
    if words.first_where(word => is_negative(word)) is some(word) {
      fail calls.invalid(
        "“{word}” would make the clues for “{list.name}” misleading. Say it positively, as in “avoids _”."
      )
    }
  }
}

// Such a word changes what a clue's "or" means: "can't eat eggs or milk" reads as neither.
fn is_negative(word: Str) -> Bool {
  look = look_of(word)
  negatives.has(look) or negative_endings.any(ending => look.ends_with(ending))
}

pub spec fn is_positive(theme: Theme) -> Bool {
  every list in theme.lists {
    every word in unicode.words(list.phrase) { not is_negative(word) }
      and every word in unicode.words(list.comparison) { not is_negative(word) }
  }
}

fn check_distinct(names: [Text], advice: Str) {
  var seen = Set<Text>()
  for name in names {
    if not name.is_empty() and not seen.add(look_of(name)) {
      fail calls.invalid("“{name}” is there twice. {advice}")
    }
  }
}

// Different names can still make the same words, as an item named "cat or dog" does.
fn check_one_meaning(theme: Theme) {
  shape = theme.shape() else panic("the lists have been checked")
  var seen = Set<Text>()
  for words in wording.clue_predicates(theme, shape) {
    if not seen.add(look_of(words)) {
      fail calls.invalid("“{words}” could mean two things. Change an item or a wording.")
    }
  }
}
