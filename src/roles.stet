// Each account has one role, which is saved as its rank (`user.role`). An export that takes `Staff`
// in place of `User` refuses anyone whose rank is below a cellar hand's.

pub table Role | title: Str {
  farmer       | "Farmer"
  hand         | "Cellar hand"
  master       | "Cellar master"
}

// The gap is for roles that are added later, since a saved rank can't change its meaning.
pub table Role.rank(self) -> Int {
  :farmer => 0
  :hand   => 1
  :master => 5
}

pub fn with_rank(rank: Int) -> Role {
  if rank >= Role.master.rank() {
    :master
  } else if rank >= Role.hand.rank() {
    :hand
  } else {
    :farmer
  }
}
