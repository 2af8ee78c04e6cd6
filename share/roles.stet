// Each account has one role, which is saved as its rank (`user.role`). An export that takes `Staff`
// in place of `User` refuses anyone whose rank is below a cook's.

// The gaps are for roles that are added later, since a saved rank can't change its meaning.
pub table Role | rank: Int | label: Str {
  newcomer     | 0         | "Newcomer"  // They made their own account while anyone could, and wait to be let in.
  taster       | 2         | "Taster"
  cook         | 4         | "Cook"
  head_cook    | 6         | "Head cook"
}

pub fn with_rank(rank: Int) -> Role {
  Role.all.filter(role => role.rank <= rank).max_by(role => role.rank) else :newcomer
}

pub fn Role.is_cook(self) -> Bool { @rank >= Role.cook.rank }

pub fn Role.may_invite(self, role: Role) -> Bool {
  self is :head_cook or (self is :cook and role is :taster)
}

// The code of the refusal that a newcomer gets, by which the page knows to show the waiting room.
pub const waiting_code = "waiting_to_be_let_in"
