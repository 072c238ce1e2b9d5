// Each account has one role, which is saved as its rank. A role includes all those below it.

pub type Role = member | committee | treasurer | admin

// The gap is for roles that are added later, since a saved rank can't change its meaning.
pub table Role.rank(self) -> Int {
  :member    => 0
  :committee => 1
  :treasurer => 2
  :admin     => 5
}

pub table Role.title(self) -> Str {
  :member    => "Member"
  :committee => "Committee"
  :treasurer => "Treasurer"
  :admin     => "Admin"
}

pub fn with_rank(rank: Int) -> Role {
  Role.all.filter(role => role.rank() <= rank).max_by(role => role.rank()) else :member
}
