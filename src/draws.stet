// Keeps an editor from saving two puzzles with one seed, since each would give the other away.
import calls
import time { Date }
import server/backend { Staff, User }
import server/private_rows
import ./access
import ./state { State }

// A page can still send a seed twice, as from a draft that an earlier version left. Drawing another
// here would save clues that nobody had previewed. A draft stays with its account, so this needn't
// look at other editors' puzzles, which would tell of their secrets.
pub fn check_own_draw(db: State, editor: Staff, date: Date, seed: Int) {
  claim succeeds == has_own_draw(db, editor, date, seed)

  is_shared = db.puzzles.all().keys().any(other => {
    other != date and access.puzzle_if_own(db, editor, other)?.seed == seed
  })

  if is_shared {
    fail calls.invalid(
      "Another of your puzzles has this draw, and would give its answer away. Press “Different clues”."
    )
  }
}

// This doesn't ask access.stet, or a slip there would change the claims along with the code.
pub spec fn has_own_draw(db: State, editor: Staff, date: Date, seed: Int) -> Bool {
  every other: Date {
    if other != date and db.puzzles.row(other)?.owner == User.of_staff(editor).id {
      seed_on(db, other) != seed
    }
  }
}

pub spec fn seed_on(db: State, date: Date) -> Int? {
  stored = try db.puzzles.row(date)
  stored.read(private_rows.read_as(stored.owner))?.seed
}
