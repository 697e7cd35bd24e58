// Each account has one role, which is saved as its rank (`user.role`). An export that takes `Staff`
// in place of `User` refuses anyone who isn't on the committee.

pub type Role = observer | member | chair

// The gap is for roles that are added later, since a saved rank can't change its meaning.
pub table Role.rank(self) -> Int {
  :observer => 0
  :member   => 1
  :chair    => 5
}

pub fn with_rank(rank: Int) -> Role {
  Role.all.filter(role => role.rank() <= rank).max_by(role => role.rank()) else :observer
}

pub fn is_on_committee(rank: Int) -> Bool { rank >= Role.member.rank() }
pub fn is_chair(rank: Int) -> Bool { rank >= Role.chair.rank() }
