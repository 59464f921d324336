// How results clear follow-ups.
part of state

// Counts the results that were just recorded for `week` toward their projects' open follow-ups.
fn State.advance_follow_ups(edit self, week: Week) {
  for (key, follow_up) in @follow_ups.all().to_list() {
    progress = @progress_after(key.0, week, follow_up)
    if progress != follow_up.progress { @follow_ups.put(key, FollowUp { ..follow_up, progress }) }
  }
}

fn State.progress_after(self, project_id: Str, week: Week, follow_up: FollowUp) -> Progress {
  :open(good_weeks) = follow_up.progress else return follow_up.progress
  recorded = @results.get((project_id, week)) else return follow_up.progress
  team = recorded.team else return follow_up.progress
  is_bad = match follow_up.subject {
    :worry(worry) => recorded.worries.has(worry)
    :gap => last_declared(@results, project_id) is some(lead) and lead.gloom < team.gloom
  }

  if is_bad { :open(0) } else if good_weeks == 1 { :cleared(week) } else { :open(1) }
}

// The color that stands for the lead in the project's latest result, declared or carried over.
fn last_declared(results: store.Table<(Text, Week), WeekResult>, project_id: Str) -> Color? {
  // The rules use this too, so it's checked against the rows themselves.
  claim (result is none)
    == every week: Week { results.row((project_id, week))?.declaration is none }
  claim if result is some(color) {
    any week: Week {
      results.row((project_id, week))?.declaration?.color == color and every later: Week {
        later <= week or results.row((project_id, later))?.declaration is none
      }
    }
  }

  rows = results.all().under(project_id).to_list()
  rows.last_where(row => row.1.declaration is not none)?.1.declaration?.color
}
