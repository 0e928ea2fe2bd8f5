// The three kinds of people, and what each may do.

// An account's role is saved as its rank. The gap is for roles that are added later.
pub table Role | rank: Int | title: Str {
  lead         | 0         | "Pantry lead"
  warehouse    | 1         | "Warehouse staff"
  coordinator  | 5         | "Coordinator"
}

pub fn with_rank(rank: Int) -> Role {
  if rank >= Role.coordinator.rank { return :coordinator }
  if rank >= Role.warehouse.rank { :warehouse } else { :lead }
}

pub table Duty | refusal: Str {
  work_desk    | "Only the food bank's staff can do that."
  wash         | "Only warehouse staff can sign a piece off as washed."
  manage       | "Only the coordinator can do that."
}

// A higher rank doesn't include a lower one's duties: the coordinator can't sign off a wash.
pub table Role.may(self, duty: Duty) -> Bool {
  :warehouse   | :work_desk or :wash   => true
  :coordinator | :work_desk or :manage => true
  _            | _                     => false
}

claim every role: Role { role.may(:wash) == (role is :warehouse) }
