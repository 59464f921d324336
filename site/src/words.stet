// Wording that several screens share.
import locale
import ../../share/colors { Color }
import ../../share/history { ClosedWeek }
import ../../share/trouble { Trouble, Verdict }
import ../../share/weeks { Week }

pub const no_declaration = "Not declared"
pub const no_answer = "Too few replies"

pub fn week_date(week: Week) -> Text { locale.date(weeks.monday_of(week)) }
pub fn short_week_date(week: Week) -> Text { locale.date(weeks.monday_of(week), :month_and_day) }
pub fn week_count(count: Int) -> Text { count.with_noun("week", "weeks") }

// `missing` is what to say if there's no color.
pub fn color_text(color: Color?, missing: Str, is_carried: Bool = false) -> Text {
  label = color?.label else return missing
  if is_carried { "{label}, carried over" } else { label }
}

pub fn week_summary(closed: ClosedWeek) -> Text {
  lead = color_text(closed.official(), no_declaration, closed.is_carried())
  team = color_text(closed.team, no_answer)
  "{short_week_date(closed.week)}. Lead: {lead}. Team: {team}."
}

pub fn roster(lead_name: Str, member_names: [Text]) -> Text {
  members = if member_names.is_empty() { "no members" } else { locale.list(member_names) }
  "Led by {lead_name}, with {members}."
}

pub fn verdict_text(verdict: Verdict) -> Text {
  match verdict {
    :team_first(weeks_early) => "{week_count(weeks_early)} early"
    :together => "Same week"
    :lead_first => "Lead first"
    :unknown => "Can't tell"
  }
}

pub fn track_record(troubles: [Trouble]) -> Text {
  team_first = troubles.count(it => it.verdict is :team_first(_))
  unknown = troubles.count(it => it.verdict is :unknown)
  judged = troubles.size - unknown
  if troubles.is_empty() { return "No trouble has been declared yet." }
  if judged == 0 { return "Too few replied to tell who saw the trouble first." }

  record = "The team saw trouble first in {team_first} of {judged.with_noun("case", "cases")}."
  if unknown == 0 { record } else { "{record} In {unknown} more, too few replied to tell." }
}
