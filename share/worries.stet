// What a member can say is worrying them.

// Worries are always listed in this order.
pub table Worry | label: Str {
  schedule      | "Schedule"
  scope         | "Scope"
  quality       | "Quality"
  staffing      | "Staffing"
  dependencies  | "Dependencies"
  direction     | "Direction"
}

// The worries in one reply.
pub type Ticks = List<Worry>
  where it.size < 2 or (it.size == 2 and it[0] != it[1]), "Tick at most two different worries."
