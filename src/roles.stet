// Each account has one role, which is saved as its rank (`user.role`). An export that takes `Staff`
// in place of `User` is only for editors and admins.
import calls

pub type Role = player | editor | admin

// Accounts are saved with these numbers, so they can't change.
pub table Role.rank(self) -> Int {
  :player => 0
  :editor => 1
  :admin  => 5
}

pub fn with_rank(rank: Int) -> Role {
  Role.all.filter(role => role.rank() <= rank).max_by(role => role.rank()) else :player
}

pub fn check_at_least(rank: Int, least: Role) {
  if rank < least.rank() { fail calls.forbidden("You aren't allowed to do that.") }
}
