// Each account has one role, which is saved as its rank (`user.role`). An export that takes `Staff`
// in place of `User` refuses anyone below a supervisor. Rank doesn't matter to signing, where a
// higher role can't stand in for a lower one.
import calls

pub table Role | title: Str {
  carrier      | "Carrier"
  sorting_lead | "Sorting lead"
  supervisor   | "Supervisor"
  admin        | "Admin"
}

// The gaps are for roles that are added later, since a saved rank can't change its meaning.
pub table Role.rank(self) -> Int {
  :carrier      => 0
  :sorting_lead => 10
  :supervisor   => 20
  :admin        => 30
}

pub fn with_rank(rank: Int) -> Role {
  claim every role: Role {
    if role.rank() == rank { result == role }
  }

  Role.all.filter(role => role.rank() <= rank).max_by(role => role.rank()) else :carrier
}

pub fn check_is_admin(rank: Int) {
  if rank < Role.admin.rank() { fail calls.forbidden("Only an admin can do that.") }
}
