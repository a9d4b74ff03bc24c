// Each account has one role, which is saved as its rank (`user.role`). An export that takes `Staff`
// in place of `User` is only for directors.

pub type Role = agent | director

// The gap is for roles that are added later, since a saved rank can't change its meaning.
pub table Role.rank(self) -> Int {
  :agent    => 0
  :director => 5
}

pub fn is_director(rank: Int) -> Bool { rank >= Role.director.rank() }

// The rules and the code both call `is_director`, so only this would notice a mistake in it.
claim every role: Role { is_director(role.rank()) == (role is :director) }

pub fn with_rank(rank: Int) -> Role {
  if is_director(rank) { :director } else { :agent }
}
