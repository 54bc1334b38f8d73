// Each account has one role, which is saved as its rank (`user.role`). Whoever joins by themselves
// waits until an admin gives them another.
pub type Role = waiting | coordinator | engineer | admin

// The gap is for roles that are added later, since a saved rank can't change its meaning.
pub table Role.rank(self) -> Int {
  :waiting     => 0
  :coordinator => 1
  :engineer    => 2
  :admin       => 5
}

pub table with_rank(rank: Int) -> Role {
  1    => :coordinator
  2    => :engineer
  5    => :admin
  else => :waiting
}

pub table Role.label(self) -> Str {
  :waiting     => "Waiting"
  :coordinator => "Town coordinator"
  :engineer    => "Engineer"
  :admin       => "Admin"
}
