// A project's history, which is a list of its closed weeks with the oldest first.
import fields
import ./colors { Color }
import ./weeks { Week }
import ./worries { Worry }

// `lead` is none if the lead declared nothing, and `team` is none if too few replied.
pub data ClosedWeek {
  key week: Week,
  lead: Color?,
  team: Color?,
  carried: Color? = none,  // With no `lead`, this is the last color that was declared before.
  note: Text = "",
  reply_count: Int = 0,
  team_size: Int = 0,
  worries: List<Worry> = [],
}

pub ClosedWeek is fields.Fields

// The color that stood for the lead that week. Only trouble goes by `lead` alone.
pub fn ClosedWeek.official(self) -> Color? { @lead else @carried }

pub fn ClosedWeek.is_carried(self) -> Bool { @carried is not none }

// How many steps more cheerful the lead was than the team. It's none if either color is missing.
pub fn ClosedWeek.gap(self) -> Int? { (try @team).gloom - (try @official()).gloom }

pub fn ClosedWeek.is_rosy(self) -> Bool { @gap() is some(gap) and gap > 0 }

// Fills in `carried`, which takes a project's whole history.
pub fn carry_over(edit history: [ClosedWeek]) {
  claim is_carried_over(history)
  claim every i in 0..history.size {
    history[i] == ClosedWeek { ..(old history)[i], carried: history[i].carried }
  }

  var last_declared: Color? = none
  for i in 0..history.size {
    history[i].carried = if history[i].lead is none { last_declared } else { none }
    last_declared = history[i].official()
  }
}

// Returns how many weeks running the lead has been more cheerful than the team.
pub fn rosy_run(history: [ClosedWeek]) -> Int {
  claim if is_carried_over(history) { result == defined_run(history) }

  // Nobody is ranked for a week in which their team was content, or had no answer.
  claim result <= history.count(it => it.team == :amber or it.team == :red)

  var run = 0
  for closed in history {
    gap = closed.gap() else continue
    run = if gap > 0 { run + 1 } else { 0 }
  }

  run
}

// This spells out each pair of colors, so that it doesn't share a mistake in `gap`.
pub spec fn defined_run(history: [ClosedWeek]) -> Int {
  latest = history.last() else return 0
  earlier = defined_run(history[..history.size - 1])
  match (last_color(history), latest.team) {
    (some(:green), some(:amber | :red)) | (some(:amber), some(:red)) => earlier + 1
    (none, _) | (_, none) => earlier
    else => 0
  }
}

pub spec fn is_carried_over(history: [ClosedWeek]) -> Bool {
  every i in 0..history.size {
    history[i].carried == if history[i].lead is none { last_color(history[..i]) } else { none }
  }
}

// The last color that any lead declared.
pub spec fn last_color(history: [ClosedWeek]) -> Color? {
  latest = try history.last()
  if latest.lead is none { last_color(history[..history.size - 1]) } else { latest.lead }
}
