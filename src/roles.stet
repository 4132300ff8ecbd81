// Each account has one role, which is saved as its rank. A role includes those below it.

pub type Role = newcomer | staff | counselor | supervisor

// The gaps are for later roles, since a saved rank can't change its meaning.
pub table Role.rank(self) -> Int {
  :newcomer   => 0
  :staff      => 10
  :counselor  => 20
  :supervisor => 30
}

pub fn with_rank(rank: Int) -> Role {
  Role.all.filter(role => role.rank() <= rank).max_by(role => role.rank()) else :newcomer
}
