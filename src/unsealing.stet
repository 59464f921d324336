// Closing a week. This is the only code that reads a member's color, which main.stet claims.
part of state

// Records a result for each active project, removes what was sealed, and opens the next week.
pub fn State.close_week(edit self, tx: saved_state.Tx) {
  week = @open_week
  for project_id in @projects.all().keys() {
    project = @projects.get(project_id) else panic("its key was just listed")
    if project.is_archived { continue }
    @results.insert((project_id, week), @unseal(project_id, project))
  }

  _ = @replies.remove_range(:under(week))
  _ = @declarations.remove_range(:under(week))
  @open_week = weeks.week_after(week, tx.now)
}

fn State.unseal(self, project_id: Str, project: Project) -> WeekResult {
  replies = @replies.all().under((@open_week, project_id)).values().map(sealed => opened(sealed))
  WeekResult {
    declaration: @declarations.get((@open_week, project_id)).map(sealed => opened(sealed)),
    team: colors.team_answer(replies),
    reply_count: replies.size,
    team_size: project.member_ids.size,
  }
}

fn opened<T: Copy + Owned>(sealed: Private<T>) -> T {
  sealed.read(private_rows.read_as(sealed.owner)) else panic("its owner can always read it")
}
