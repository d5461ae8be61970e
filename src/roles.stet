// Each account has one role, which is saved as its rank (`user.role`). An export that takes `Staff`
// in place of `User` refuses anyone whose rank is below a moderator's.
import calls

pub type Role = member | moderator | admin

// The gap leaves room for another role, since a saved rank can't change its meaning.
pub table Role.rank(self) -> Int {
  :member    => 0
  :moderator => 1
  :admin     => 5
}

// The rules and the exports both go by these ranks, so no other claim would notice if a member had
// a moderator's. Whoever joins is given 0.
claim 0 == Role.member.rank() and 0 < Role.moderator.rank() < Role.admin.rank()

pub fn with_rank(rank: Int) -> Role {
  Role.all.filter(role => role.rank() <= rank).max_by(role => role.rank()) else :member
}

pub fn check_at_least(rank: Int, least: Role) {
  if rank < least.rank() { fail calls.forbidden("You aren't allowed to do that.") }
}
