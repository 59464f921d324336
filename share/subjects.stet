// What a follow-up can be about.
import ./history { ClosedWeek, defined_run, is_carried_over, rosy_run }
import ./streaks { defined_streak, streak_of }
import ./worries { Worry }

pub type Subject = worry(Worry) | gap

pub const all_subjects: List<Subject> = Worry.all.map(it => Subject.worry(it)) + [:gap]

pub fn Subject.label(self) -> Text {
  if self is :worry(worry) { worry.label } else { "The gap" }
}

// Whether a project with this history has anything to follow up on the subject.
pub fn Subject.is_current(self, history: [ClosedWeek]) -> Bool {
  claim if is_carried_over(history) { result == (@defined_weeks(history) > 0) }

  if self is :worry(worry) { streak_of(history, worry) > 0 } else { rosy_run(history) > 0 }
}

pub spec fn Subject.defined_weeks(self, history: [ClosedWeek]) -> Int {
  if self is :worry(worry) { defined_streak(history, worry) } else { defined_run(history) }
}
