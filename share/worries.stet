// What a member can say is worrying them, and which of a team's worries are shown.
import ./colors { min_replies }

// Worries are always listed in this order.
pub table Worry | label: Str {
  schedule      | "Schedule"
  scope         | "Scope"
  quality       | "Quality"
  staffing      | "Staffing"
  dependencies  | "Dependencies"
  direction     | "Direction"
}

// The worries in one reply.
pub type Ticks = List<Worry>
  where it.size < 2 or (it.size == 2 and it[0] != it[1]), "Tick at most two different worries."

// Whether a result shows a worry that `tick_count` of its replies ticked.
pub fn is_shown(tick_count: Size, reply_count: Size) -> Bool {
  claim result == (reply_count >= 4 and tick_count >= 2 and 3 * tick_count >= reply_count)

  // A lone worrier never shows, and half of a team that has an answer is never ignored.
  claim if tick_count <= 1 { not result }
  claim if reply_count >= 4 and 2 * tick_count >= reply_count { result }

  reply_count >= min_replies and tick_count >= max(2, reply_count.ceil_div(3))
}
