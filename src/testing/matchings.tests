// Answers to try, right and wrong.
import /share/grid { ItemIndex, Shape }
import /share/matching { Matching }

// The answer, with the owners of the cat and the dog swapped.
pub fn near_miss(take answer: Matching) -> Matching {
  answer.owners[1].swap(0, 1)
  answer
}

// The same answer, with other numbers for its owners.
pub fn renumbered(take answer: Matching) -> Matching {
  for edit owners in answer.owners {
    for edit owner in owners { owner = 4 - owner }
  }

  answer
}

pub fn all_matchings(shape: Shape) -> List<Matching> {
  ways = arrangements(shape)
  var matchings: List<Matching> = [Matching { owners: [ways[0]] }]
  for _ in 1..shape.lists {
    matchings =
      matchings.flat_map(start => ways.map(way => Matching { owners: start.owners + [way] }))
  }

  matchings
}

// Every way to hand out one list's items.
fn arrangements(shape: Shape) -> List<List<ItemIndex>> {
  var partial: List<List<ItemIndex>> = [[]]
  for _ in 0..shape.items {
    partial = partial.flat_map(taken => {
      free = shape.items_in(0).filter(owner => not taken.has(owner.index))
      free.map(owner => taken + [owner.index])
    })
  }

  partial
}
