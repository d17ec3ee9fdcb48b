// Where one item ends and the next begins.
import unicode

// Returns the items that have been ended, and the text after them. A comma between two digits ends
// nothing, so one that follows a digit has to wait for the next character.
pub fn ended_items(text: Str) -> (List<Text>, Text) {
  var items = List<Text>(), start = 0
  for at, byte in text.bytes {
    if byte is not (',' | ';' | '\t' | '\r' | '\n') { continue }
    if byte == ',' and may_be_in_number(text, at) { continue }
    item = unicode.words(text[start..at]).join(" ")
    if not item.is_empty() { items.push(item) }
    start = at + 1
  }

  (items, text[start..])
}

pub fn all_items(text: Str) -> List<Text> { ended_items("{text}\n").0 }

fn may_be_in_number(text: Str, at: Int) -> Bool {
  at > 0 and text[at - 1].is_digit() and (at + 1 == text.size or text[at + 1].is_digit())
}

expect ended_items("Ann,$1,") == (["Ann"], "$1,")
expect ended_items("1,a,2,,3 ,4") == (["1", "a", "2", "3"], "4")
expect all_items(",1,000,") == ["1,000"]
