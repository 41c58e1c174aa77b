// Each account has one role, which is saved as its rank (`user.role`). An export that takes `Staff`
// in place of `User` refuses anyone but a teacher.

pub type Role = child | teacher

// The gap is for roles that are added later, since a saved rank can't change its meaning.
pub table Role.rank(self) -> Int {
  :child   => 0
  :teacher => 5
}

pub fn is_teacher(rank: Int) -> Bool { rank >= Role.teacher.rank() }
