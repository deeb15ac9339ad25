// Each account has one role, which is saved as its rank (`user.role`). A higher rank doesn't
// include a lower one's work: access.stet says what each may do.

// Everyone who joins is a shareholder, but takes no part until an inspector has verified their
// shares.
pub table Role | title: Str {
  shareholder  | "Shareholder"
  secretary    | "Company secretary"
  inspector    | "Inspector"
  admin        | "Admin"
}

// The gap is for roles that are added later, since a saved rank can't change its meaning.
pub table Role.rank(self) -> Int {
  :shareholder => 0
  :secretary   => 1
  :inspector   => 2
  :admin       => 5
}

pub table with_rank(rank: Int) -> Role {
  1    => :secretary
  2    => :inspector
  5    => :admin
  else => :shareholder
}

claim every role: Role { with_rank(role.rank()) == role }
