// Finds the trouble in a project's history, and says who saw it first.
import ./colors { Color }
import ./history { ClosedWeek }
import ./weeks { Week }

pub type Verdict =
  | team_first(weeks_early: Int)
  | together
  | lead_first
  | unknown  // Too few replied to tell.

// A week in which the lead declared a gloomier color than the last one declared.
pub data Trouble { key week: Week, color: Color, verdict: Verdict }

pub fn Trouble.weeks_early(self) -> Int? {
  if @verdict is :team_first(weeks_early) { weeks_early } else { none }
}

pub fn troubles_in(history: [ClosedWeek]) -> List<Trouble> {
  var troubles = List<Trouble>()
  var last_declared: Color? = none
  for i, closed in history {
    color = closed.lead else continue
    if last_declared is some(previous) and color.gloom > previous.gloom {
      troubles.push(Trouble {
        week: closed.week,
        color,
        verdict: judge(history[..i], closed, color),
      })
    }

    last_declared = color
  }

  troubles
}

fn judge(earlier: [ClosedWeek], closed: ClosedWeek, color: Color) -> Verdict {
  if warning_start(earlier, color) is some(start) { return :team_first(closed.week - start) }
  if closed.team is none { return :unknown }
  if not reaches(closed.team, color) { return :lead_first }

  // If the team had no answer the week before, it may have known by then.
  if earlier.last()?.team is none { :unknown } else { :together }
}

// Returns the week since which the team's every answer has reached `color`, while the lead's
// hasn't.
fn warning_start(earlier: [ClosedWeek], color: Color) -> Week? {
  // A team is never credited with a warning that it didn't give, or that it later took back.
  claim if result is some(week) {
    any i in 0..earlier.size {
      earlier[i].week == week and earlier[i].team is not none and every j in i..earlier.size {
        if earlier[j].team is some(team) { team.gloom >= color.gloom }
      }
    }
  }

  last_break = earlier.find_last_where(it => {
    reaches(it.lead, color) or (it.team is not none and not reaches(it.team, color))
  })

  earlier[(last_break else -1) + 1..].first_where(it => it.team is not none)?.week
}

fn reaches(said: Color?, color: Color) -> Bool { said is some(it) and it.gloom >= color.gloom }
