// The kinds of clue, and what each one means.
import /share/grid { Item, ListIndex, Shape }
import /share/matching { Matching }

pub type Clue =
  | together(a: Item, b: Item)
  | apart(a: Item, b: Item)
  // `item` goes with neither of the other two.
  | neither(item: Item, a: Item, b: Item)
  // `item` goes with exactly one of the other two.
  | either(item: Item, a: Item, b: Item)
  // In a list that's in order, such as times, the partner of `a` comes before that of `b`.
  | earlier(a: Item, b: Item, list: ListIndex)

// Whether all that the clue mentions is in the puzzle.
pub fn Clue.is_within(self, shape: Shape) -> Bool {
  match self {
    :together(a, b) | :apart(a, b) => shape.has_item(a) and shape.has_item(b)
    :neither(item, a, b) | :either(item, a, b) =>
      shape.has_item(item) and shape.has_item(a) and shape.has_item(b)
    :earlier(a, b, list) => shape.has_item(a) and shape.has_item(b) and list < shape.lists
  }
}

pub fn Clue.is_true_of(self, shape: Shape, matching: Matching) -> Bool {
  match self {
    :together(a, b) => matching.pairs(a, b)
    :apart(a, b) => not matching.pairs(a, b)
    :neither(item, a, b) => not matching.pairs(item, a) and not matching.pairs(item, b)
    :either(item, a, b) => matching.pairs(item, a) != matching.pairs(item, b)
    :earlier(a, b, list) => matching.partner(shape, a, list) is some(first)
      and matching.partner(shape, b, list) is some(second)
      and first.index < second.index
  }
}

// This is what it means for a matching to be an answer.
pub fn is_answer(matching: Matching, shape: Shape, clues: [Clue]) -> Bool {
  matching.is_one_to_one(shape)
    and clues.all(clue => clue.is_within(shape) and clue.is_true_of(shape, matching))
}
