// Each account has one role, which is saved as its rank (`user.role`). An export that takes `Staff`
// in place of `User` refuses anyone whose rank is below a lead's. An admin is a lead who also gives
// roles.
import calls

pub type Role = member | lead | admin

// Ranks are saved, so these numbers can't change.
pub table Role.rank(self) -> Int {
  :member => 0
  :lead   => 1
  :admin  => 5
}

pub fn with_rank(rank: Int) -> Role {
  claim (result is :member) == (rank < Role.lead.rank())

  Role.all.filter(role => role.rank() <= rank).max_by(role => role.rank()) else :member
}

pub fn check_at_least(rank: Int, least: Role) {
  if rank < least.rank() { fail calls.forbidden("You aren't allowed to do that.") }
}

// This has to be true of an invitation's sender from when it's sent until it's accepted.
pub table Role.may_invite(self, invited_as: Role) -> Bool {
  :admin | _       => true
  :lead  | :member => true
  _      | _       => false
}

// Nobody gains a role by inviting another address of their own.
claim every sender: Role {
  every invited_as: Role {
    if sender.may_invite(invited_as) { invited_as.rank() <= sender.rank() }
  }
}
