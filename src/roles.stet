// Each account has one role, which is saved as its rank (`user.role`). Leading a team isn't a role,
// since someone may lead one team and just serve on another.

pub type Role = volunteer | coordinator

// The gap is for roles that are added later, since a saved rank can't change its meaning.
pub table Role.rank(self) -> Int {
  :volunteer   => 0
  :coordinator => 5
}

pub fn is_coordinator(rank: Int) -> Bool { rank >= Role.coordinator.rank() }

pub fn with_rank(rank: Int) -> Role {
  if is_coordinator(rank) { :coordinator } else { :volunteer }
}

// The rules and the code both ask `is_coordinator`, so only this would notice a mistake in it.
pub proof fn only_a_coordinator_counts_as_one(role: Role) {
  claim is_coordinator(role.rank()) == (role == :coordinator)
  claim not is_coordinator(0)  // A job has this rank, and so does a new account.
}
