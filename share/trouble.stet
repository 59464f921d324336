// Finds the trouble in a project's history, and says who saw it first.
import ./colors { Color }
import ./history { ClosedWeek, last_color }
import ./weeks { Week }

pub type Verdict =
  | team_first(weeks_early: Int)  // Only weeks that have a result count.
  | together
  | lead_first
  | unknown  // Too few replied to tell.

// A week in which the lead declared a gloomier color than the last one declared.
pub data Trouble { key week: Week, color: Color, verdict: Verdict }

pub fn Trouble.weeks_early(self) -> Int? {
  if @verdict is :team_first(weeks_early) { weeks_early } else { none }
}

pub fn troubles_in(history: [ClosedWeek]) -> List<Trouble> {
  claim lists_troubles(result, history)

  var troubles = List<Trouble>()
  var last_declared: Color? = none
  for i, closed in history {
    invariant last_declared == last_color(history[..i])
    invariant lists_troubles(troubles, history[..i])

    color = closed.lead else continue
    if last_declared is some(previous) and color.gloom > previous.gloom {
      troubles.push(Trouble {
        week: closed.week,
        color,
        verdict: judge(history[..i], closed, previous, color),
      })
    }

    last_declared = color
  }

  troubles
}

fn judge(earlier: [ClosedWeek], closed: ClosedWeek, previous: Color, color: Color) -> Verdict {
  proved require last_color(earlier) == previous
  claim is_verdict(result, earlier, closed, color)

  // A team that was ahead of its green lead the week before always gets the credit.
  claim if earlier.last() is some(last)
      and last.team is some(:amber | :red)
      and last.lead == :green
      and color != :green {
    result is :team_first(_)
  }

  // A head start is never zero, which the chart would divide by, or longer than the record.
  claim if result is :team_first(weeks_early) { 1 <= weeks_early <= earlier.size }

  skips_amber = previous == :green and color == :red
  weeks_early =
    max(head_start(earlier, color), if skips_amber { head_start(earlier, :amber) } else { 0 })
  if weeks_early > 0 { return :team_first(weeks_early) }
  if closed.team is none { return :unknown }
  if not reaches(closed.team, color) { return :lead_first }

  // If the team had no answer the week before, it may have known by then.
  if earlier.last()?.team is none { :unknown } else { :together }
}

fn head_start(earlier: [ClosedWeek], color: Color) -> Int {
  if warning_start(earlier, color) is some(start) { earlier.size - start } else { 0 }
}

// Returns the position since which the team's every answer has reached `color`, while the lead's
// hasn't.
fn warning_start(earlier: [ClosedWeek], color: Color) -> Int? {
  // No warning is missed, or dated later than it began. Nor is a team credited with one that it
  // didn't give, or took back in an earlier week.
  claim (result is none) == every i in 0..earlier.size { not warns_from(earlier, i, color) }
  claim if result is some(start) { first_warns_at(earlier, start, color) }

  last_break = earlier.find_last_where(it => {
    reaches(it.lead, color) or (it.team is not none and not reaches(it.team, color))
  })

  after_break = (last_break else -1) + 1
  after_break + try earlier[after_break..].find_where(it => it.team is not none)
}

fn reaches(said: Color?, color: Color) -> Bool { said is some(it) and it.gloom >= color.gloom }

// A lead gains nothing by skipping amber. These histories differ only in what was declared last.
pub proof fn jump_to_red_takes_no_credit(jumped: [ClosedWeek], stepped: [ClosedWeek], last: Int) {
  require 0 <= last, jumped.size == last + 1, stepped.size == last + 1
  require jumped[..last] == stepped[..last], last_color(jumped[..last]) == :green
  require jumped[last].lead == :red, stepped[last].lead == :amber

  claim troubles_in(jumped).last() is some(red)
    and troubles_in(stepped).last() is some(amber)
    and (red.weeks_early() else 0) >= (amber.weeks_early() else 0)
}

// The rest is what NOTES.md says about trouble, for the claims above. It calls none of their code.

// Whether `found` has just the weeks of trouble, in order, each with its color and its verdict.
spec fn lists_troubles(found: [Trouble], history: [ClosedWeek]) -> Bool {
  closed = history.last() else return found.is_empty()
  earlier = history[..history.size - 1]
  if not is_worse(closed.lead, last_color(earlier)) { return lists_troubles(found, earlier) }
  last = found.last() else return false
  last.week == closed.week
    and closed.lead == last.color
    and is_verdict(last.verdict, earlier, closed, last.color)
    and lists_troubles(found[..found.size - 1], earlier)
}

spec fn is_worse(now: Color?, was: Color?) -> Bool {
  (was, now) is (some(:green), some(:amber | :red)) | (some(:amber), some(:red))
}

spec fn is_verdict(
  verdict: Verdict,
  earlier: [ClosedWeek],
  closed: ClosedWeek,
  color: Color,
) -> Bool {
  if any i in 0..earlier.size { earns_credit(earlier, i, color) } {
    return verdict is :team_first(weeks_early)
      and earns_credit(earlier, earlier.size - weeks_early, color)
      and every i in 0..earlier.size - weeks_early { not earns_credit(earlier, i, color) }
  }

  match (earlier.last()?.team, closed.team) {
    (_, some(team)) if team.gloom < color.gloom => verdict is :lead_first
    (some(_), some(_)) => verdict is :together
    else => verdict is :unknown
  }
}

// Whether the team warned from `start` of `color`, or of an amber that the lead skipped.
spec fn earns_credit(earlier: [ClosedWeek], start: Int, color: Color) -> Bool {
  warns_from(earlier, start, color)
    or (last_color(earlier) == :green and color == :red and warns_from(earlier, start, :amber))
}

// Whether the team answered at `start`, and has been at `color` or worse ever since, unlike the
// lead. A missing color counts against neither.
spec fn warns_from(earlier: [ClosedWeek], start: Int, color: Color) -> Bool {
  0 <= start < earlier.size and earlier[start].team is not none and every i in start..earlier.size {
    ClosedWeek { lead, team, .. } = earlier[i]
    (team else :red).gloom >= color.gloom and (lead?.gloom else -1) < color.gloom
  }
}

spec fn first_warns_at(earlier: [ClosedWeek], start: Int, color: Color) -> Bool {
  warns_from(earlier, start, color) and every i in 0..start { not warns_from(earlier, i, color) }
}
