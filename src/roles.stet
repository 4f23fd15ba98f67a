// Each account has one role, which is saved as its rank (`user.role`). Rank decides who can change
// whose account, and access.stet decides the rest, since only drivers write reviews.

// Whoever joins by themselves starts out waiting.
pub type Role = waiting | driver | dispatcher | admin

// The gaps are for roles that are added later, since a saved rank can't change its meaning.
pub table Role.rank(self) -> Int {
  :waiting    => 0
  :driver     => 10
  :dispatcher => 20
  :admin      => 30
}

// A rank that no role has gets no rights.
pub table with_rank(rank: Int) -> Role {
  10   => :driver
  20   => :dispatcher
  30   => :admin
  else => :waiting
}

claim every role: Role { with_rank(role.rank()) == role }
