// Puts clues and hints into English. An editor gives just one form of each verb, so no sentence
// here needs another: it's "isn't the one who owns", and never "doesn't own".
import unicode
import /share/grid { Item, Shape }
import /share/theme { Theme }
import ./logic/clues { Clue }
import ./logic/hints { Hint }
import ./logic/riddle { Riddle }
import ./logic/steps { Fact, Step, no, yes }

pub fn clue_text(theme: Theme, clue: Clue) -> Text { sentence(clue_words(theme, clue)) }

fn clue_words(theme: Theme, clue: Clue) -> Text {
  match clue {
    :together(a, b) => statement(theme, yes(a, b))
    :apart(a, b) => statement(theme, no(a, b))
    :neither(item, a, b) if item.list == 0 =>
      "{subject(theme, item)} neither {predicate(theme, [a])} nor {predicate(theme, [b])}"
    :neither(item, a, b) =>
      "neither {subject(theme, a)} nor {subject(theme, b)} {predicate(theme, [item])}"
    :either(item, a, b) => either_text(theme, item, a, b)
    :earlier(a, b, list) => "{subject(theme, a)} {theme.lists[list].comparison} {subject(theme, b)}"
  }
}

fn either_text(theme: Theme, item: Item, a: Item, b: Item) -> Text {
  if a.list == 0 and b.list == 0 {
    "either {subject(theme, a)} or {subject(theme, b)} {predicate(theme, [item])}"
  } else if a.list == b.list {
    "{subject(theme, item)} {predicate(theme, [a, b])}"
  } else {
    "{subject(theme, item)} either {predicate(theme, [a])} or {predicate(theme, [b])}, but not both"
  }
}

// All that a clue can say someone has: each item, and each choice of two from one list.
pub fn clue_predicates(theme: Theme, shape: Shape) -> List<Text> {
  var found = shape.all_items().map(item => sentence(predicate(theme, [item])))
  for a in shape.all_items() {
    for b in shape.items_in(a.list) {
      if a != b { found.push(sentence(predicate(theme, [a, b]))) }
    }
  }

  found
}

// Tells players which way each ordered list runs, which they need to read a comparison.
pub fn order_notes(theme: Theme) -> List<Text> {
  theme.lists.filter(list => not list.comparison.is_empty()).map(list => {
    "{list.name}, in order: {list.items.join(", ")}. So whoever {list.meaning()}."
  })
}

pub fn hint_text(theme: Theme, clues: [Clue], hint: Hint) -> Text {
  match hint {
    :wrong_mark(cell, mark) => {
      pair = "{theme.name_of(cell.first)} and {theme.name_of(cell.second)}"
      "Your {if mark { "yes" } else { "no" }} for {pair} is wrong. Check what you built on it, too."
    }
    :deduction(step) => step_text(theme, clues, step)
    :ready => "Your answer is right. Submit it."
  }
}

pub fn walkthrough_text(theme: Theme, riddle: Riddle) -> List<Text> {
  hints.walkthrough(riddle).map(step => step_text(theme, riddle.clues, step))
}

fn step_text(theme: Theme, clues: [Clue], step: Step) -> Text {
  lead_in: Text = match step.reason {
    :clue(index) => clue_lead_in(theme, index + 1, clues[index], step.found)
    :one_each => "Nothing is shared, so"
    :last_left => "That leaves one choice:"
    :linked => "So"
  }

  conclusion = sentence("{lead_in} {statements(theme, step.found)}")
  if step.given.is_empty() { return conclusion }
  known = sentence("You know that {statements(theme, step.given)}")
  "{known} {conclusion}"
}

// A plain clue says outright what's found. Any other is quoted, so that nobody has to look it up.
fn clue_lead_in(theme: Theme, number: Int, clue: Clue, found: [Fact]) -> Text {
  opening: Text = "Clue {number} says that"
  quote = sentence("{opening} {clue_words(theme, clue)}")
  match clue {
    :together(_, _) | :apart(_, _) | :neither(_, _, _) => opening
    :either(item, a, b) if found.has(no(a, b)) => "{quote} Exactly one of those two is true of {subject(theme, item)}, so they can't both belong to one person. So"
    :earlier(a, b, list) if found.has(no(a, b)) => "{quote} Nobody {theme.lists[list].comparison} themselves, so those two can't be one person. So"
    :either(_, _, _) | :earlier(_, _, _) => "{quote} So"
  }
}

// Several noes in one row are said together, as in "Ann isn't the one who owns the cat or dog".
fn statements(theme: Theme, facts: [Fact]) -> Text {
  (item, list) = (facts[0].item, facts[0].other.list)
  is_one_row = facts.all(fact => not fact.is_yes and fact.item == item and fact.other.list == list)
  if facts.size == 1 or not is_one_row {
    return facts.map(fact => statement(theme, fact)).join(", and ")
  }

  others = facts.map(fact => fact.other)
  if list == 0 {
    return "it isn't {any_of(theme, others)} who {predicate(theme, [item])}"
  }

  "{subject(theme, item)} isn't the one who {predicate(theme, others)}"
}

fn statement(theme: Theme, fact: Fact) -> Text {
  cell = fact.cell()
  denial = if fact.is_yes { "" } else { "isn't the one who " }
  "{subject(theme, cell.first)} {denial}{predicate(theme, [cell.second])}"
}

fn subject(theme: Theme, item: Item) -> Text {
  if item.list == 0 { theme.name_of(item) } else { "whoever {predicate(theme, [item])}" }
}

// Says that someone has, or is, one of these items, which are all from one list.
fn predicate(theme: Theme, items: [Item]) -> Text {
  (list, names) = (items[0].list, any_of(theme, items))
  if list == 0 { "is {names}" } else { theme.lists[list].phrase.replace("_", names) }
}

fn any_of(theme: Theme, items: [Item]) -> Text {
  var names = items.map(item => theme.name_of(item))
  last = names.pop() else panic("a sentence names at least one item")
  if names.is_empty() { last } else { "{names.join(", ")} or {last}" }
}

fn sentence(words: Str) -> Text {
  var text = ""
  for letter in words.chars {
    text.push_char(if text.is_empty() { unicode.title_char(letter) } else { letter })
  }

  if text.ends_with(".") { text } else { "{text}." }
}
