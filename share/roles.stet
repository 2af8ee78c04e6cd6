// Each account has one role, which is saved as its rank (`user.role`). An export that takes `Staff`
// in place of `User` refuses anyone whose rank is below a cook's.

// The gaps are for roles that are added later, since a saved rank can't change its meaning.
pub table Role | rank: Int | label: Str {
  taster       | 0         | "Taster"
  cook         | 4         | "Cook"
  head_cook    | 6         | "Head cook"
}

pub fn with_rank(rank: Int) -> Role {
  Role.all.filter(role => role.rank <= rank).max_by(role => role.rank) else :taster
}

pub fn Role.is_cook(self) -> Bool { @rank >= Role.cook.rank }
