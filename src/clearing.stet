// How results clear follow-ups.
part of state

// Counts the results that were just recorded for `week` toward their projects' open follow-ups.
fn State.advance_follow_ups(edit self, week: Week) {
  claim every key: (Text, Text) {
    @follow_ups.row(key) == advanced((old @follow_ups).row(key), @results, key.0, week)
  }

  rows = @follow_ups.all().to_list()
  for done, (key, follow_up) in rows {
    invariant every i in 0..done {
      @follow_ups.row(rows[i].0) == advanced(rows[i].1, @results, rows[i].0.0, week)
    }

    invariant every other: (Text, Text) {
      was = (old @follow_ups).row(other)
      @follow_ups.row(other) == was
        or @follow_ups.row(other) == advanced(was, @results, other.0, week)
    }

    progress = @progress_after(key.0, week, follow_up)
    if progress != follow_up.progress { @follow_ups.put(key, FollowUp { ..follow_up, progress }) }
  }
}

spec fn advanced(
  row: FollowUp?,
  results: store.Table<(Text, Week), WeekResult>,
  project_id: Str,
  week: Week,
) -> FollowUp? {
  was = try row
  outcome = outcome_for(was.subject, results, project_id, week)
  FollowUp { ..was, progress: due_progress(was.progress, outcome, week) }
}

fn State.progress_after(self, project_id: Str, week: Week, follow_up: FollowUp) -> Progress {
  spec outcome = outcome_for(follow_up.subject, @results, project_id, week)
  claim result == due_progress(follow_up.progress, outcome, week)

  :open(good_weeks) = follow_up.progress else return follow_up.progress
  recorded = @results.get((project_id, week)) else return follow_up.progress
  team = recorded.team else return follow_up.progress
  is_bad = match follow_up.subject {
    :worry(worry) => recorded.worries.has(worry)
    :gap => last_declared(@results, project_id) is some(lead) and lead.gloom < team.gloom
  }

  if is_bad { :open(0) } else if good_weeks == 1 { :cleared(week) } else { :open(1) }
}

// The color that stands for the lead in the project's latest result, declared or carried over.
fn last_declared(results: store.Table<(Text, Week), WeekResult>, project_id: Str) -> Color? {
  // The rules use this too, so it's checked against the rows themselves.
  claim (result is none)
    == every week: Week { results.row((project_id, week))?.declaration is none }
  claim if result is some(color) {
    any week: Week {
      results.row((project_id, week))?.declaration?.color == color and every later: Week {
        later <= week or results.row((project_id, later))?.declaration is none
      }
    }
  }

  rows = results.all().under(project_id).to_list()
  prove every row in rows { row.0.0 == project_id }
  prove every i in 1..rows.size { rows[i - 1].0 < rows[i].0 }
  last = try rows.find_last_where(row => row.1.declaration is not none)
  prove results.row((project_id, rows[last].0.1)) == rows[last].1
  prove every i in 0..rows.size {
    rows[i].0.1 <= rows[last].0.1 or rows[i].1.declaration is none
  }

  prove every later: Week {
    later <= rows[last].0.1 or results.row((project_id, later))?.declaration is none
  }

  rows[last].1.declaration?.color
}
