// Whether people can create their own accounts, and then wait for a supervisor to give them a role.
// If not, a supervisor has to invite each of them.
pub const anyone_may_join = true
