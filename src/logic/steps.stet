// The deductions that a player is expected to make. Each has the form "if these marks are in the
// grid, then so are those", and none tries a guess to see where it leads.
import /share/grid { Cell, Item, ItemIndex, ListIndex, Shape }
import /share/matching { Matching }
import ./clues { Clue, is_answer }

// Says that two items go together, or that they don't.
pub data Fact { item: Item, other: Item, is_yes: Bool }

pub type Reason =
  | clue(index: Size)
  | one_each   // An item has only one partner in a list.
  | last_left  // It has to have one, and the others are ruled out.
  | linked     // Two items that go together have the same partners.

pub data Step { reason: Reason, given: List<Fact>, found: List<Fact> }

pub fn yes(item: Item, other: Item) -> Fact { Fact { item, other, is_yes: true } }
pub fn no(item: Item, other: Item) -> Fact { Fact { item, other, is_yes: false } }

pub fn Fact.cell(self) -> Cell { Cell.of(@item, @other) }

pub fn Fact.is_true_of(self, matching: Matching) -> Bool {
  matching.pairs(@item, @other) == @is_yes
}

pub spec fn Step.holds_for(self, matching: Matching) -> Bool {
  if every fact in @given { fact.is_true_of(matching) } {
    every fact in @found { fact.is_true_of(matching) }
  }
}

// A step is sound if its conclusion is forced by the marks and the one clue that it names.
pub spec fn Step.is_sound(self, shape: Shape, clues: [Clue]) -> Bool {
  match @reason {
    :clue(index) => index < clues.size and every matching: Matching {
      if fits(matching, shape, clues[index]) { @holds_for(matching) }
    }
    else => every matching: Matching {
      if matching.is_one_to_one(shape) { @holds_for(matching) }
    }
  }
}

pub spec fn all_hold_for(steps: [Step], matching: Matching) -> Bool {
  every step in steps { step.holds_for(matching) }
}

// Every step that could ever be taken in a puzzle.
pub fn all_steps(shape: Shape, clues: [Clue]) -> List<Step> {
  claim every step in result { step.is_sound(shape, clues) }

  // No step leads from true marks to a false one, whatever the answer is.
  claim every answer: Matching {
    if is_answer(answer, shape, clues) {
      every step in result { step.holds_for(answer) }
    }
  }

  claim every step in result {
    every fact in step.found { shape.has_cell(fact.cell()) }
  }

  var steps = grid_steps(shape)
  for index, clue in clues {
    invariant every step in steps { step.is_sound(shape, clues) }

    steps.append(clue_steps(shape, clue, :clue(index)))
  }

  // That Ann isn't Bo is true, but has no cell.
  steps.retain(step => step.found.all(fact => shape.has_cell(fact.cell())))
  steps
}

// ## Steps that need no clue

fn grid_steps(shape: Shape) -> List<Step> {
  claim every step in result { step.reason is not :clue(_) }
  claim every answer: Matching {
    if answer.is_one_to_one(shape) { all_hold_for(result, answer) }
  }

  var steps = List<Step>()
  for cell in shape.cells() {
    steps.append(pair_steps(shape, cell.first, cell.second))
    steps.append(pair_steps(shape, cell.second, cell.first))
  }

  steps
}

fn pair_steps(shape: Shape, item: Item, partner: Item) -> List<Step> {
  proved require shape.has_item(item) and shape.has_item(partner)
  claim every step in result { step.reason is not :clue(_) }
  claim every answer: Matching {
    if answer.is_one_to_one(shape) { all_hold_for(result, answer) }
  }

  others = noes(shape, item, partner.list, index => index != partner.index)
  var steps = link_steps(shape, item, partner)
  steps.push(Step { reason: :one_each, given: [yes(item, partner)], found: others })
  steps.push(Step { reason: :last_left, given: others, found: [yes(item, partner)] })
  steps
}

fn link_steps(shape: Shape, item: Item, partner: Item) -> List<Step> {
  claim every step in result { step.reason is :linked }
  claim every answer: Matching { all_hold_for(result, answer) }

  var steps = List<Step>()
  for other in shape.all_items() {
    if other.list == item.list or other.list == partner.list { continue }
    steps.push(link_step(item, yes(partner, other)))
    steps.push(link_step(item, no(partner, other)))
  }

  steps
}

// Whatever is known about an item's partner is true of the item too.
fn link_step(item: Item, known: Fact) -> Step {
  claim every answer: Matching { result.holds_for(answer) }

  Step { reason: :linked, given: [yes(item, known.item), known], found: [Fact { ..known, item }] }
}

// ## Steps from a clue

fn clue_steps(shape: Shape, clue: Clue, reason: Reason) -> List<Step> {
  claim every step in result { step.reason == reason }
  claim every answer: Matching {
    if fits(answer, shape, clue) { all_hold_for(result, answer) }
  }

  match clue {
    :together(a, b) => [Step { reason, given: [], found: [yes(a, b)] }]
    :apart(a, b) => [Step { reason, given: [], found: [no(a, b)] }]
    :neither(item, a, b) => [Step { reason, given: [], found: [no(item, a), no(item, b)] }]
    :either(item, a, b) => either_steps(shape, item, a, b, reason)
    :earlier(a, b, list) => earlier_steps(shape, a, b, list, reason)
  }
}

fn either_steps(shape: Shape, item: Item, a: Item, b: Item, reason: Reason) -> List<Step> {
  claim every answer: Matching {
    if fits(answer, shape, :either(item, a, b)) { all_hold_for(result, answer) }
  }

  at_once: List<Fact> = if a.list == b.list {
    noes(shape, item, a.list, index => index != a.index and index != b.index)
  } else {
    [no(a, b)]
  }

  [
    Step { reason, given: [], found: at_once },
    Step { reason, given: [no(item, a)], found: [yes(item, b)] },
    Step { reason, given: [no(item, b)], found: [yes(item, a)] },
    Step { reason, given: [yes(item, a)], found: [no(item, b)] },
    Step { reason, given: [yes(item, b)], found: [no(item, a)] },
  ]
}

fn earlier_steps(shape: Shape, a: Item, b: Item, list: ListIndex, reason: Reason) -> List<Step> {
  claim every answer: Matching {
    if fits(answer, shape, :earlier(a, b, list)) { all_hold_for(result, answer) }
  }

  var steps: List<Step> = [Step { reason, given: [], found: [no(a, b)] }]
  for place in 0..shape.items {
    steps.push(push_later(shape, a, b, Item { list, index: place }, reason))
    steps.push(push_earlier(shape, a, b, Item { list, index: place }, reason))
  }

  steps
}

// If `a` is no earlier than some place, then `b` is after it.
fn push_later(shape: Shape, a: Item, b: Item, place: Item, reason: Reason) -> Step {
  claim every answer: Matching {
    if fits(answer, shape, :earlier(a, b, place.list)) { result.holds_for(answer) }
  }

  Step {
    reason,
    given: noes(shape, a, place.list, index => index < place.index),
    found: noes(shape, b, place.list, index => index <= place.index),
  }
}

// If `b` is no later than some place, then `a` is before it.
fn push_earlier(shape: Shape, a: Item, b: Item, place: Item, reason: Reason) -> Step {
  claim every answer: Matching {
    if fits(answer, shape, :earlier(a, b, place.list)) { result.holds_for(answer) }
  }

  Step {
    reason,
    given: noes(shape, b, place.list, index => index > place.index),
    found: noes(shape, a, place.list, index => index >= place.index),
  }
}

spec fn fits(answer: Matching, shape: Shape, clue: Clue) -> Bool {
  answer.is_one_to_one(shape) and clue.is_within(shape) and clue.is_true_of(shape, answer)
}

// Says that `item` goes with none of the chosen items of a list.
fn noes(
  shape: Shape,
  item: Item,
  list: ListIndex,
  is_chosen: pure fn(ItemIndex) -> Bool,
) -> List<Fact> {
  claim every fact in result {
    fact == no(item, fact.other)
      and fact.other.list == list
      and fact.other.index < shape.items
      and is_chosen(fact.other.index)
  }

  claim every index in 0..shape.items {
    if is_chosen(index) { result.has(no(item, Item { list, index })) }
  }

  shape.items_in(list).filter(other => is_chosen(other.index)).map(other => no(item, other))
}
