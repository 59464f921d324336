// Wording that several screens share.
import locale
import ../../share/history { ClosedWeek }
import ../../share/weeks { Week }

pub const no_declaration = "Not declared"
pub const no_answer = "Too few replies"

pub fn week_date(week: Week) -> Text { locale.date(weeks.monday_of(week)) }
pub fn short_week_date(week: Week) -> Text { locale.date(weeks.monday_of(week), :month_and_day) }
pub fn week_count(count: Int) -> Text { count.with_noun("week", "weeks") }

pub fn week_summary(closed: ClosedWeek) -> Text {
  (lead, team) = (closed.lead?.label else no_declaration, closed.team?.label else no_answer)
  "{short_week_date(closed.week)}. Lead: {lead}. Team: {team}."
}
