// The small puzzle that most tests share. Ann has the dog and comes at ten, Bo has the fish and
// comes at nine, and Cy has the cat and comes at eleven.

pub const small = Shape { lists: 3, items: 3 }
pub const ann = Item { list: 0, index: 0 }
pub const bo = Item { list: 0, index: 1 }
pub const cy = Item { list: 0, index: 2 }
pub const cat = Item { list: 1, index: 0 }
pub const dog = Item { list: 1, index: 1 }
pub const fish = Item { list: 1, index: 2 }
pub const nine = Item { list: 2, index: 0 }
pub const ten = Item { list: 2, index: 1 }
pub const eleven = Item { list: 2, index: 2 }

pub const small_answer = Matching { owners: [[0, 1, 2], [2, 0, 1], [1, 0, 2]] }

pub const small_clues: List<Clue> = [
  :together(ann, dog),
  :earlier(fish, ann, 2),
  :neither(bo, cat, eleven),
  :either(cy, dog, eleven),
]

expect is_answer(small_answer, small, small_clues)

test "a false clue rules an answer out" {
  clue: Clue = each(
    :together(ann, cat),
    :apart(fish, nine),
    :neither(bo, cat, nine),
    :neither(bo, fish, ten),
    :either(cy, cat, eleven),
    :either(cy, dog, nine),
    :earlier(ann, fish, 2),
    :earlier(ann, dog, 2),
  )
  expect not is_answer(small_answer, small, [clue])
}

test "a matching that shares an item, or leaves one out, is no answer" {
  expect not is_answer(Matching { owners: [[0, 1, 2], [0, 0, 1], [1, 0, 2]] }, small, [])
  expect not is_answer(Matching { owners: [[0, 1, 2], [0, 1, 3], [1, 0, 2]] }, small, [])
  expect not is_answer(Matching { owners: [[0, 1, 2], [2, 0, 1]] }, small, [])
  expect not is_answer(Matching { owners: [] }, small, [])
}
