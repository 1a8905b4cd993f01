// Whether people can create their own accounts. An account is a place in the team, so a lead has to
// invite each of them.
pub const anyone_may_join = false
