// Each account has one role, which is saved as its rank (`user.role`). A higher rank doesn't
// include the work of a lower one, so access.stet says what each role may do.

pub type Role = viewer | operator | engineer | admin

// The gap is for roles that are added later, since a saved rank can't change its meaning.
pub table Role.rank(self) -> Int {
  :viewer   => 0
  :operator => 1
  :engineer => 2
  :admin    => 5
}

pub table with_rank(rank: Int) -> Role {
  1    => :operator
  2    => :engineer
  5    => :admin
  else => :viewer
}

claim every role: Role { with_rank(role.rank()) == role }
