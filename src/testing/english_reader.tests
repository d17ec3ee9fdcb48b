// Reads a puzzle's English as a player would, knowing only its lists and its notes on order. This
// shares no code with wording.stet or clues.stet, since it's what they're tested against.
import unicode
import /share/grid { Item }
import /share/matching { Matching }
import /share/theme { Theme }

// What a sentence says. A person is known by an item that they have.
pub type Meaning =
  | same(Item, Item)
  | before(Item, Item, order: List<Item>)
  | all_of(List<Meaning>)
  | any_of(List<Meaning>)
  | one_of(List<Meaning>)
  | none_of(List<Meaning>)

pub fn Meaning.holds_in(self, world: Matching) -> Bool {
  match self {
    :same(a, b) => owner(world, a) == owner(world, b)
    :before(a, b, order) => place(world, a, order) < place(world, b, order)
    :all_of(parts) => parts.all(part => part.holds_in(world))
    :any_of(parts) => parts.any(part => part.holds_in(world))
    :one_of(parts) => parts.count(part => part.holds_in(world)) == 1
    :none_of(parts) => not parts.any(part => part.holds_in(world))
  }
}

fn owner(world: Matching, item: Item) -> Int { world.owners[item.list][item.index] }

fn place(world: Matching, person: Item, order: [Item]) -> Int {
  order.find_where(item => owner(world, item) == owner(world, person))
    else panic("a note on order left an item out")
}

data Order { comparison: Text, items: List<Item> }

pub type Reader { theme: Theme, names: Map<Text, Item> = Map(), orders: List<Order> = [] }

pub fn Reader.new(theme: Theme, order_notes: [Text]) -> Reader {
  var reader = Reader { theme }
  for list, entered in theme.lists {
    for index, name in entered.items { reader.names[name] = Item { list, index } }
  }

  Reader { ..reader, orders: order_notes.map(note => reader.order_in(note)) }
}

fn Reader.order_in(self, note: Str) -> Order {
  [[_, listed, example]] =
    fillings("#, in order: #. So # all the others.", note) else panic("can't read a note on order")
  items = listed.split_text(", ").list().filter_map(name => @item(name))
  for (who, comparison) in halves("# #", example) {
    if @people(who) == [items[0]] { return Order { comparison, items } }
  }

  panic("a note's example isn't about its first item")
}

pub fn Reader.item(self, name: Str) -> Item? { @names.get(name) }

pub fn Reader.order_by(self, comparison: Str) -> List<Item>? {
  @orders.first_where(order => order.comparison == comparison)?.items
}

// Returns none unless the sentence can be read in exactly one way. Its capital and its full stop
// may or may not be part of an editor's words.
pub fn Reader.sentence(self, text: Str) -> Meaning? {
  bare = try text.strip_suffix(".")
  spellings = Set.of([Text(text), Text(bare), uncapitalized(text), uncapitalized(bare)])
  var readings = List<Meaning>()
  for words in spellings { readings.append(@clauses(words)) }
  if readings is [only] { only } else { none }
}

fn uncapitalized(text: Str) -> Text {
  var words = ""
  for letter in text.chars {
    if words.is_empty() { words.add(unicode.lower("{letter}")) } else { words.push_char(letter) }
  }

  words
}

// ## The grammar
// Each of these returns every way to read its words.

fn Reader.clauses(self, words: Str) -> List<Meaning> {
  var readings = @clause(words)
  for (first, rest) in halves("#, and #", words) {
    for both in pairings(@clause(first), @clauses(rest)) { readings.push(:all_of(both)) }
  }

  readings
}

fn Reader.clause(self, words: Str) -> List<Meaning> {
  var readings = List<Meaning>()
  for (who, what) in halves("# #", words) {
    for person in @people(who) { readings.append(@said_of(person, what)) }
  }

  for both in @said_of_two("neither # nor # #", words) { readings.push(:none_of(both)) }
  for both in @said_of_two("either # or # #", words) { readings.push(:any_of(both)) }
  for (names, what) in halves("it isn't # who #", words) {
    for owners in @choices(0, names) {
      for items in @things(what) {
        readings.push(:none_of(owners.map(person => has_any(person, items))))
      }
    }
  }

  readings
}

fn Reader.said_of(self, person: Item, words: Str) -> List<Meaning> {
  var readings = @having(person, words)
  if words.strip_prefix("isn't the one who ") is some(what) {
    for denied in @having(person, what) { readings.push(:none_of([denied])) }
  }

  for both in @having_two(person, "neither # nor #", words) { readings.push(:none_of(both)) }
  for both in @having_two(person, "either # or #, but not both", words) {
    readings.push(:one_of(both))
  }

  for order in @orders {
    whom = words.strip_prefix("{order.comparison} ") else continue
    for other in @people(whom) { readings.push(:before(person, other, order.items)) }
  }

  readings
}

fn Reader.said_of_two(self, pattern: Str, words: Str) -> List<List<Meaning>> {
  fillings(pattern, words).flat_map(
    gaps => pairings(
      @people(gaps[0]).flat_map(person => @having(person, gaps[2])),
      @people(gaps[1]).flat_map(person => @having(person, gaps[2])),
    )
  )
}

fn Reader.having_two(self, person: Item, pattern: Str, words: Str) -> List<List<Meaning>> {
  halves(pattern, words).flat_map(((a, b)) => pairings(@having(person, a), @having(person, b)))
}

fn Reader.having(self, person: Item, words: Str) -> List<Meaning> {
  @things(words).map(items => has_any(person, items))
}

fn has_any(person: Item, items: [Item]) -> Meaning {
  :any_of(items.map(item => Meaning.same(person, item)))
}

// Reads "Ann" or "whoever owns the cat".
pub fn Reader.people(self, words: Str) -> List<Item> {
  var found = @choices(0, words)
  if words.strip_prefix("whoever ") is some(what) { found.append(@things(what)) }
  found.filter(items => items.size == 1).map(items => items[0])
}

// Reads "is Ann" or "owns the cat or dog".
fn Reader.things(self, words: Str) -> List<List<Item>> {
  var found = List<List<Item>>()
  for list, entered in @theme.lists {
    pattern: Text = if list == 0 { "is #" } else { entered.phrase.replace("_", "#") }
    for gaps in fillings(pattern, words) { found.append(@choices(list, gaps[0])) }
  }

  found
}

// Reads "cat", "cat or dog" or "cat, dog or fish".
fn Reader.choices(self, list: Int, words: Str) -> List<List<Item>> {
  var found = List<List<Item>>()
  for index, name in @theme.lists[list].items {
    rest = words.strip_prefix(name) else continue
    var endings = List<List<Item>>()
    if rest.is_empty() { endings.push([]) }
    if rest.strip_prefix(" or ") is some(last) {
      endings = @choices(list, last).filter(it => it.size == 1)
    }

    if rest.strip_prefix(", ") is some(more) {
      endings = @choices(list, more).filter(it => it.size > 1)
    }

    for ending in endings { found.push([Item { list, index }] + ending) }
  }

  found
}

fn pairings(firsts: [Meaning], seconds: [Meaning]) -> List<List<Meaning>> {
  var pairs = List<List<Meaning>>()
  for first in firsts {
    for second in seconds { pairs.push([first, second]) }
  }

  pairs
}

// ## Patterns

// Every way to fill in a pattern's #s so that it gives the text.
pub fn fillings(pattern: Str, text: Str) -> List<List<Text>> {
  (fixed, some(more)) = pattern.cut('#') else return if pattern == text { [[]] } else { [] }
  rest = text.strip_prefix(fixed) else return []
  if more.is_empty() { return [[rest]] }
  var found = List<List<Text>>(), gap = ""
  for letter in rest.chars {
    gap.push_char(letter)
    after = rest.strip_prefix(gap) else panic("the gap is how it begins")
    for others in fillings(more, after) { found.push([gap] + others) }
  }

  found
}

pub fn halves(pattern: Str, text: Str) -> List<(Text, Text)> {
  fillings(pattern, text).map(gaps => (gaps[0], gaps[1]))
}

expect halves("# or #.", "a or b or c.") == [("a", "b or c"), ("a or b", "c")]
