// Each account has one role, which is saved as its rank (`user.role`). An export that takes `Staff`
// in place of `User` refuses participants, since the staff are the researchers and admins.
import calls

pub type Role = participant | researcher | admin

// The gap is for roles that you add later, since a saved rank can't change its meaning.
pub table Role.rank(self) -> Int {
  :participant => 0
  :researcher  => 1
  :admin       => 5
}

// The rules and the code share these ranks, so no other claim would notice a mistake in them.
// Whoever joins has rank 0.
claim Role.participant.rank() == 0 and 0 < Role.researcher.rank() < Role.admin.rank()

pub fn with_rank(rank: Int) -> Role {
  Role.all.filter(role => role.rank() <= rank).max_by(role => role.rank()) else :participant
}

pub fn check_at_least(rank: Int, least: Role) {
  if rank < least.rank() { fail calls.forbidden("You aren't allowed to do that.") }
}
