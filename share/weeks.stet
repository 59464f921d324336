// Weeks run from Monday to Sunday in UTC, and are numbered from the one that holds 1970-01-01.
import time

pub type Week = Int

const days_from_monday_to_epoch = 3

pub fn week_of(moment: Moment) -> Week {
  // A week begins on its Monday, at 00:00 UTC. Day 0 was a Thursday.
  claim 7 * result - 3 <= time.date(moment).day_number() < 7 * result + 4

  (time.date(moment).day_number() + days_from_monday_to_epoch).floor_div(7)
}

pub fn monday_of(week: Week) -> time.Date {
  time.Date.from_day_number(7 * week - days_from_monday_to_epoch)
}

// Returns the week that opens when `closed` is closed. A late close skips ahead to the current
// week, or from Friday on to the coming one, so the team isn't asked about a week that's already
// over.
pub fn week_after(closed: Week, now: Moment) -> Week {
  claim result > closed

  // It's never over already. Nor does it skip far ahead, which couldn't be undone.
  claim result >= week_of(now)
  claim result == closed + 1 or result <= week_of(now) + 1

  max(closed + 1, week_of(now + 72h))
}
