// Each account has one role, which is saved as its rank (`user.role`). An export that takes `Staff`
// in place of `User` refuses anyone whose rank is below a supervisor's.
import calls

pub type Role = cleaner | supervisor | admin

// The gap is for roles that you add later, since a saved rank can't change its meaning.
pub table Role.rank(self) -> Int {
  :cleaner    => 0
  :supervisor => 1
  :admin      => 5
}

// The form that offers roles, the invitation and its ending all ask this.
pub fn Role.may_invite(self, invitee: Role) -> Bool { @rank() >= invitee.needed_to_invite().rank() }

table Role.needed_to_invite(self) -> Role {
  :cleaner              => :supervisor
  :supervisor or :admin => :admin
}

pub fn with_rank(rank: Int) -> Role {
  Role.all.filter(role => role.rank() <= rank).max_by(role => role.rank()) else :cleaner
}

pub fn check_at_least(rank: Int, least: Role) { check_allowed(rank >= least.rank()) }

pub fn check_may_invite(rank: Int, invitee: Role) {
  check_allowed(with_rank(rank).may_invite(invitee))
}

fn check_allowed(is_allowed: Bool) {
  if not is_allowed { fail calls.forbidden("You aren't allowed to do that.") }
}
