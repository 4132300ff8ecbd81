// Each account has one role, which is saved as its rank. A role includes those below it.

pub type Role = newcomer | staff | counselor | supervisor

// The gaps are for later roles, since a saved rank can't change its meaning.
pub table Role.rank(self) -> Int {
  :newcomer   => 0
  :staff      => 10
  :counselor  => 20
  :supervisor => 30
}

// Stet gives a new account rank 0. The claims about who may do what go by these ranks, and would
// mean nothing if two roles shared one.
claim Role.newcomer.rank() == 0

claim every lower: Role {
  every higher: Role {
    if Int(lower) < Int(higher) { lower.rank() < higher.rank() }
  }
}

pub fn with_rank(rank: Int) -> Role {
  Role.all.filter(role => role.rank() <= rank).max_by(role => role.rank()) else :newcomer
}
