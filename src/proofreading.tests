import /share/starter_themes { starter_themes }
import ./testing/sample_themes { negative_refusal, vet_theme }

fn refusal(spoil: fn(edit Theme)) -> Text {
  var theme = copy vet_theme
  spoil(edit theme)
  _ = proofread(theme) catch error { return error.message }
  "accepted"
}

test "stray spaces are dropped, and so is any wording for the owners" {
  var typed = copy vet_theme
  typed.title = "  At   the vet "
  typed.lists[1].items[0] = " cat"
  typed.lists[0].comparison = "is taller than"
  expect proofread(typed) == vet_theme
}

test "lists that don't make a grid are refused" {
  expect refusal(theme => theme.lists.truncate(each(0, 1))) == "A puzzle needs 2 to 4 lists."
  expect refusal(theme => theme.lists[0].items.truncate(2)) == "“Owners” needs 3 to 5 items."
  expect refusal(theme => theme.lists[1].items.push("newt"))
    == "“Pets” needs 3 items, the same as “Owners”."
}

test "blank and overlong words are refused" {
  expect refusal(theme => theme.title = " ") == "Give the puzzle a title of up to 60 characters."
  expect refusal(theme => theme.story = "a".repeat(301)) == "Keep the story to 300 characters."
  expect refusal(theme => theme.lists[1].name = "") == "Give list 2 a name of up to 16 characters."
  expect refusal(theme => theme.lists[1].items[0] = "é".repeat(16)) == "accepted"
  expect refusal(theme => theme.lists[1].items[0] = "é".repeat(17))
    == "Give each item in “Pets” a name of up to 16 characters."
}

test "words that would make a clue ambiguous are refused" {
  expect refusal(theme => theme.lists[each(1, 2)].items[2] = " CAT")
    == "“CAT” is there twice. Each item needs its own name."
  expect refusal(theme => theme.lists[1].comparison = "comes before")
    == "“comes before” is there twice. Compare each list in its own words."
  expect refusal(theme => theme.lists[1].phrase = each("owns a pet", "_ or _"))
    == "The wording for “Pets” needs one _ for the item, as in “owns the _”."
}

expect starter_themes.all(theme => proofread(theme) == theme)

test "two wordings that make the same sentence are refused" {
  doors = refusal(theme => {
    theme.lists[1] = ThemeList {
      name: "Doors",
      items: ["red", "tan", "blue"],
      phrase: "has the _ door",
    }

    theme.lists[2] = ThemeList {
      name: "Finds",
      items: ["lamp", "rug", "Red door"],
      phrase: "has the _",
    }
  })

  expect doors == "“Has the Red door.” could mean two things. Change an item or a wording."
}

test "a name that reads as a choice of others, or as another with a full stop, is refused" {
  (name, said) =
    each(("cat or dog", "cat or dog."), ("dog or cat", "dog or cat."), ("cat.", "cat."))
  expect refusal(theme => theme.lists[1].items[2] = name)
    == "“Owns the {said}” could mean two things. Change an item or a wording."
  expect refusal(theme => theme.lists[0].items[2] = "Ann or Bo")
    == "“Is Ann or Bo.” could mean two things. Change an item or a wording."
  expect refusal(theme => theme.lists[1].items[2] = "hit or miss") == "accepted"
}

test "a name that was pasted with a no-break space is the same name" {
  expect refusal(theme => theme.lists[0].items = ["Ann Marie", "Ann\u{a0}Marie", "Bo"])
    == "“Ann\u{a0}Marie” is there twice. Each item needs its own name."
}

// Characters that show as a plain space, and ones that don't show at all.
const spaces = " \t\n\u{a0}\u{2003}\u{2009}\u{202f}\u{3000}"
const unseen = "\u{0}\u{7f}\u{ad}\u{200b}\u{200d}\u{200e}\u{202c}\u{2060}\u{fe0f}\u{feff}\u{e0067}"

fn one_of(letters: Str, draw: u8) -> Text {
  var choices = List<Text>()
  for letter in letters.chars { choices.push("{letter}") }
  choices[Int(draw) % choices.size]
}

// The same text to the eye, with other spaces, and with unseen characters between its letters.
fn disguised(text: Str, draws: [u8]) -> Text {
  var copied = ""
  for (at, letter) in unicode.char_indices(text) {
    if draws.get(at) is some(draw) {
      copied.add(one_of(unseen, draw))
      if letter == ' ' { copied.add(one_of(spaces, draw)) }
    }

    copied.push_char(letter)
  }

  copied
}

// These names are short, so that no disguise takes one past the limit on length.
test "characters that can't be seen make no difference to what's accepted" (draws: List<u8>) {
  name = each("a pig", "X", "Y or X", "X.", " ", "a hen")
  verdict = refusal(theme => {
    theme.lists.truncate(2)
    theme.lists[0].items.push("Di")
    theme.lists[1].items = ["X", "Y", "a pig", disguised(name, draws)]
  })

  expect (verdict == "accepted") == (name == "a hen")
}

test "a comparison that can't be seen is no comparison" (draws: List<u8>) {
  var typed = copy vet_theme
  typed.lists[1].comparison = disguised("  ", draws)
  expect proofread(typed) == vet_theme
}

test "the flags of England and Wales differ, though only by characters that are otherwise unseen" {
  england = "\u{1f3f4}\u{e0067}\u{e0062}\u{e0065}\u{e006e}\u{e0067}\u{e007f}"
  wales = "\u{1f3f4}\u{e0067}\u{e0062}\u{e0077}\u{e006c}\u{e0073}\u{e007f}"
  expect refusal(theme => theme.lists[1].items = [england, wales, "cat"]) == "accepted"
}

// ## Negative words

table Word     | text: Str       | is_refused: Bool {
  plain_not    | "not"           | true
  no           | "No"            | true
  shouted      | "NEVER"         | true
  cannot       | "canNot"        | true
  neither      | "neither"       | true
  nor          | "nor"           | true
  without      | "Without"       | true
  straight     | "won't"         | true
  curly        | "ISN’T"         | true
  backward     | "can‘t"         | true
  disguised    | "n\u{200b}ot"   | true
  number       | "No."           | false
  flower       | "forget-me-not" | false
  knot         | "knot"          | false
  north        | "north"         | false
  cant         | "cant"          | false
  accented     | "nó"            | false
  inner_ending | "don'ts"        | false
}

test "a wording or a comparison is refused for its first negative word, and for no other" (
  words: [Word; 2],
  gap: u8,
  is_comparison: Bool,
) {
  (position, space) = (each(1, 2), one_of(spaces, gap))
  verdict = refusal(theme => {
    edit list = theme.lists[position]
    if is_comparison {
      list.comparison = "{words[0].text}{space}{words[1].text}"
    } else {
      list.phrase = "{words[0].text}{space}_{space}{words[1].text}"
    }
  })

  expect verdict == match words.first_where(word => word.is_refused) {
    some(word) => negative_refusal(vet_theme.lists[position].name, word.text)
    none => "accepted"
  }
}

test "a negative word is welcome anywhere else" {
  verdict = refusal(theme => {
    (theme.title, theme.story) = ("Not a clue", "It can't be Ann.")
    (theme.lists[1].name, theme.lists[1].items[0]) = ("Never", "no cat")
  })

  expect verdict == "accepted"
}
