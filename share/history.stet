// A project's history, which is a list of its closed weeks with the oldest first.
import ./colors { Color }
import ./weeks { Week }

// `lead` is none if the lead declared nothing, and `team` is none if too few replied.
pub data ClosedWeek {
  key week: Week,
  lead: Color?,
  team: Color?,
  note: Text = "",
  reply_count: Int = 0,
  team_size: Int = 0,
}
