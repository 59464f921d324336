// A project's history, which is a list of its closed weeks with the oldest first.
import fields
import ./colors { Color }
import ./weeks { Week }

// `lead` is none if the lead declared nothing, and `team` is none if too few replied.
pub data ClosedWeek {
  key week: Week,
  lead: Color?,
  team: Color?,
  note: Text = "",
  reply_count: Int = 0,
  team_size: Int = 0,
}

pub ClosedWeek is fields.Fields

// How many steps more cheerful the lead was than the team. It's none if either color is missing.
pub fn ClosedWeek.gap(self) -> Int? { (try @team).gloom - (try @lead).gloom }

pub fn ClosedWeek.is_rosy(self) -> Bool { @gap() is some(gap) and gap > 0 }

// Returns how many weeks running the lead has been more cheerful than the team.
pub fn rosy_run(history: [ClosedWeek]) -> Int {
  claim result == defined_run(history)

  // Nobody is ranked for a week in which their team was content, or had no answer.
  claim result <= history.count(it => it.team == :amber or it.team == :red)

  var run = 0
  for closed in history {
    gap = closed.gap() else continue
    run = if gap > 0 { run + 1 } else { 0 }
  }

  run
}

// This spells out each pair of colors, so that it doesn't share a mistake in `gap`.
pub spec fn defined_run(history: [ClosedWeek]) -> Int {
  latest = history.last() else return 0
  earlier = defined_run(history[..history.size - 1])
  match (last_color(history), latest.team) {
    (some(:green), some(:amber | :red)) | (some(:amber), some(:red)) => earlier + 1
    (none, _) | (_, none) => earlier
    else => 0
  }
}

// The last color that any lead declared.
pub spec fn last_color(history: [ClosedWeek]) -> Color? {
  latest = try history.last()
  if latest.lead is none { last_color(history[..history.size - 1]) } else { latest.lead }
}
