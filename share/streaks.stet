// How long each worry has been showing.
import ./history { ClosedWeek }
import ./worries { Worry }

pub data Streak { key worry: Worry, weeks: Int }

// Returns the worries that have a streak, in their usual order.
pub fn streaks_in(history: [ClosedWeek]) -> List<Streak> {
  claim lists_streaks(result, history)

  Worry.all
    .map(worry => Streak { worry, weeks: streak_of(history, worry) })
    .filter(it => it.weeks > 0)
}

// Returns how many results running have shown the worry.
pub fn streak_of(history: [ClosedWeek], worry: Worry) -> Int {
  claim result == defined_streak(history, worry)

  // A team is never said to have worried for more weeks than it showed that worry.
  claim result <= history.count(it => it.worries.has(worry))

  var streak = 0
  for closed in history {
    if closed.team is none { continue }
    streak = if closed.worries.has(worry) { streak + 1 } else { 0 }
  }

  streak
}

pub spec fn defined_streak(history: [ClosedWeek], worry: Worry) -> Int {
  latest = history.last() else return 0
  earlier = defined_streak(history[..history.size - 1], worry)
  if latest.team is none { earlier } else if latest.worries.has(worry) { earlier + 1 } else { 0 }
}

pub spec fn lists_streaks(found: [Streak], history: [ClosedWeek]) -> Bool {
  found.map(it => it.worry) == Worry.all.filter(worry => defined_streak(history, worry) > 0)
    and every it in found { it.weeks == defined_streak(history, it.worry) }
}
