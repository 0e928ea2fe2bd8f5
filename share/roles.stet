// The three kinds of people, and what each may do.

// An account's role is saved as its rank. The gap is for roles that are added later.
pub table Role | rank: Int | title: Str {
  lead         | 0         | "Pantry lead"
  warehouse    | 1         | "Warehouse staff"
  coordinator  | 5         | "Coordinator"
}

pub fn with_rank(rank: Int) -> Role {
  claim every role: Role { role.rank != rank or result == role }

  if rank >= Role.coordinator.rank { return :coordinator }
  if rank >= Role.warehouse.rank { :warehouse } else { :lead }
}

pub table Duty | refusal: Str {
  work_desk    | "Only the food bank's staff can do that."
  wash         | "Only warehouse staff can sign a piece off as washed."
  manage       | "Only the coordinator can do that."
}

// A higher rank doesn't include a lower one's duties: the coordinator can't sign off a wash.
pub table Role.may(self, duty: Duty) -> Bool {
  :warehouse   | :work_desk or :wash   => true
  :coordinator | :work_desk or :manage => true
  _            | _                     => false
}

// The exports and the store's rules both ask this table, so only these would notice a slip in it.
claim every role: Role { role.may(:wash) == (role is :warehouse) }
claim every role: Role { role.may(:manage) == (role is :coordinator) }
claim every role: Role { role.may(:work_desk) == (role is not :lead) }
