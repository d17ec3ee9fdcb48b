// A seed decides a puzzle's answer and clues. The page draws one for an editor's puzzle, and the
// server for a stand-in.

// That's enough that nobody can guess a seed, and that two are all but never the same. It's also
// under 2^53, from where JavaScript would round a seed as it read one from JSON.
const seed_count = 1 << 50

pub fn new_seed() -> Int { Random.below(seed_count) }
