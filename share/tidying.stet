// What's kept of the words that an editor types. The page uses this too, so it does without
// Unicode's larger tables.
import unicode
import ./theme { Theme, ThemeList }

pub fn tidy(text: Str) -> Text {
  var shown = ""
  for letter in text.chars {
    if not is_unseen(letter) { shown.push_char(letter) }
  }

  if unicode.trim(shown).is_empty() { "" } else { unicode.trim(text).words().list().join(" ") }
}

pub fn is_unseen(letter: Char) -> Bool {
  is_control = letter is '\u{0}'..='\u{1f}' | '\u{7f}'..='\u{9f}'
  unicode.is_default_ignorable(letter) or (is_control and not letter.is_space())
}

pub fn tidy_lists(theme: Theme) -> List<ThemeList> {
  var lists = List<ThemeList>()
  for index, typed in theme.lists {
    var list = ThemeList { name: tidy(typed.name), items: typed.items.map(item => tidy(item)) }
    if index > 0 {
      (list.phrase, list.comparison) = (tidy(typed.phrase), tidy(typed.comparison))
    }

    lists.push(list)
  }

  lists
}
