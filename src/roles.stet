// Each account has one role, which is saved as its rank (`user.role`). An export that takes `Staff`
// in place of `User` refuses anyone but a communications lead.

pub table Role | label: Str {
  editor       | "Editor"
  lead         | "Communications lead"
}

// The gap is for roles that are added later, since a saved rank can't change its meaning.
pub table Role.rank(self) -> Int {
  :editor => 0
  :lead   => 5
}

pub fn is_lead(rank: Int) -> Bool { rank >= Role.lead.rank() }

claim every role: Role { is_lead(role.rank()) == (role is :lead) }

pub fn with_rank(rank: Int) -> Role {
  if is_lead(rank) { :lead } else { :editor }
}
