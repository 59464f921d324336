// What the closed weeks have revealed.
import fields
import server/backend { User }
import ../share/history { ClosedWeek }
import ../share/ranking { Standing }
import ../share/streaks
import ../share/trouble { Trouble }
import ../share/weeks { Week }
import ../share/worries { Worry }
import ./access
import ./account
import ./follow_ups
import ./state { Project, State }

const weeks_on_board = 12
const weeks_until_follow_up = 3

export query standings(user: User, db: State) -> List<Standing> {
  claim succeeds
    and is_permutation(
      result.map(it => it.id),
      access.ids_where(db, it => access.is_open_to(user, it) and not it.is_archived),
    )

  claim succeeds and every it in result { shows_history(it, closed_weeks(db, it.id)) }
  claim succeeds and every it in result { it.needs_follow_up == lacks_follow_up(db, it.id) }
  claim succeeds and ranking.is_in_order(result)

  projects = access.active_projects(db, user)
  unranked = projects.map(((id, project)) => standing(db, id, project))
  prove unranked.map(it => it.id) == projects.map(row => row.0)
  board = ranking.ranked(unranked)
  proof permutation_map(board, unranked, it => it.id)
  board
}

fn standing(db: State, id: Str, project: Project) -> Standing {
  claim result.id == id and shows_history(result, closed_weeks(db, id))
  claim result.needs_follow_up == lacks_follow_up(db, id)

  weeks = closed_weeks(db, id)
  (run, found) = (history.rosy_run(weeks), streaks.streaks_in(weeks))
  has_lasted = run >= weeks_until_follow_up or found.any(it => it.weeks >= weeks_until_follow_up)
  Standing {
    id,
    name: project.name,
    lead_name: account.name_of(db, project.lead_id),
    run,
    recent: weeks[max(0, weeks.size - weeks_on_board)..],
    streaks: found,
    needs_follow_up: has_lasted and db.open_follow_ups(id).is_empty(),
  }
}

spec fn shows_history(shown: Standing, weeks: [ClosedWeek]) -> Bool {
  shown.run == history.defined_run(weeks)
    and shown.recent == weeks[max(0, weeks.size - weeks_on_board)..]
    and streaks.lists_streaks(shown.streaks, weeks)
}

spec fn lacks_follow_up(db: State, project_id: Str) -> Bool {
  weeks = closed_weeks(db, project_id)
  (history.defined_run(weeks) >= 3
      or any worry: Worry { streaks.defined_streak(weeks, worry) >= 3 })
    and every id: Text {
      db.follow_ups.row((project_id, id))?.progress is not some(:open(_))
    }
}

pub data ProjectTrouble { project_id: Text, project_name: Text, trouble: Trouble }

pub ProjectTrouble is fields.Fields

// Gives the newest first. Archived projects count too, since they're part of the track record.
export query troubles(user: User, db: State) -> List<ProjectTrouble> {
  spec visible = access.projects_where(db, it => access.is_open_to(user, it))
  claim succeeds
    and is_permutation(result, visible.flat_map(((id, project)) => troubles_of(db, id, project)))
  claim succeeds
    and every i in 1..result.size { result[i - 1].trouble.week >= result[i].trouble.week }

  // Nobody hears of trouble on a project that they may not open.
  claim succeeds and every it in result {
    db.projects.row(it.project_id) is some(project) and access.is_open_to(user, project)
  }

  projects = access.visible_projects(db, user)
  projects
    .flat_map(((id, project)) => troubles_of(db, id, project))
    .sorted_by(it => -it.trouble.week)
}

fn troubles_of(db: State, project_id: Str, project: Project) -> List<ProjectTrouble> {
  claim every it in result { it.project_id == project_id }
  claim result.map(it => it.trouble) == trouble.troubles_in(closed_weeks(db, project_id))

  found = trouble.troubles_in(closed_weeks(db, project_id))
  found.map(it => ProjectTrouble { project_id, project_name: project.name, trouble: it })
}

pub data Archived { key id: Text, name: Text }

export query archive(user: User, db: State) -> List<Archived> {
  claim succeeds
    and result.map(it => it.id)
      == access.ids_where(db, it => access.is_open_to(user, it) and it.is_archived)

  access.archived_projects(db, user).map(((id, project)) => Archived { id, name: project.name })
}

// Who was asked in one closed week.
pub data Asked { key week: Week, lead_name: Text, member_names: List<Text> }

pub data Report {
  key id: Text,
  name: Text,
  goal: Text,
  lead_name: Text,
  member_names: List<Text>,
  is_archived: Bool,
  weeks: List<ClosedWeek>,
  asked: List<Asked>,
  follow_ups: List<follow_ups.Listed>,
}

export query report(user: User, db: State, id: Text) -> Report {
  claim succeeds == (db.projects.row(id) is some(saved) and access.is_open_to(user, saved))
  claim if succeeds { result.weeks == closed_weeks(db, id) }

  project = access.visible_project(db, user, id)
  Report {
    id,
    name: project.name,
    goal: project.goal,
    lead_name: account.name_of(db, project.lead_id),
    member_names: account.names_of(db, project.member_ids),
    is_archived: project.is_archived,
    weeks: closed_weeks(db, id),
    asked: asked_by_week(db, id),
    follow_ups: follow_ups.listed(db, db.follow_ups.all().under(id).to_list()),
  }
}

fn asked_by_week(db: State, project_id: Str) -> List<Asked> {
  db.results.all().under(project_id).to_list().filter_map((((_, week), saved)) => {
    saved.asked.map(it => Asked { week, lead_name: it.lead_name, member_names: it.member_names })
  })
}

pub fn closed_weeks(db: State, project_id: Str) -> List<ClosedWeek> {
  // It has each of that project's results and no others, with the oldest first.
  claim every closed in result {
    db.results.row((project_id, closed.week)) is some(saved)
      and closed.lead == saved.declaration?.color
      and closed.team == saved.team
      and closed.worries == saved.worries
      and closed.note == (saved.declaration?.note else "")
      and (closed.reply_count, closed.team_size) == (saved.reply_count, saved.team_size)
  }

  claim every week: Week {
    if db.results.row((project_id, week)) is not none {
      any closed in result { closed.week == week }
    }
  }

  claim every i in 1..result.size { result[i - 1].week < result[i].week }
  claim history.is_carried_over(result)

  rows = db.results.all().under(project_id).to_list()
  prove every row in rows { row.0.0 == project_id }
  prove every i in 1..rows.size { rows[i - 1].0 < rows[i].0 }
  var weeks = rows.map((((_, week), saved)) => ClosedWeek {
    week,
    lead: saved.declaration?.color,
    team: saved.team,
    note: saved.declaration?.note else "",
    reply_count: saved.reply_count,
    team_size: saved.team_size,
    worries: saved.worries,
  })

  history.carry_over(edit weeks)
  weeks
}
