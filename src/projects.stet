// How directors add, change and archive projects.
import calls { Edit }
import server/backend { Staff, Tx, User }
import ../share/weeks
import ./access
import ./lineups { Lineup, lineup_of }
import ./setups { Setup, setup_of }
import ./state { Goal, Project, ProjectName, State, Team }
import ./waiting_changes

pub data Settings {
  name: ProjectName,
  goal: Goal,
  team: Lineup,  // If a change is waiting, this is who takes over at the close.
  has_color: Bool,
  is_team_changing: Bool,
  is_archived: Bool,
  is_archiving: Bool,
}

export query settings(staff: Staff, db: State, id: Text) -> Settings {
  project = access.visible_project(db, User.of_staff(staff), id)
  Settings {
    name: project.name,
    goal: project.goal,
    team: lineup_of(db, project.after_close().team()),
    has_color: db.has_color(id),
    is_team_changing: project.next_team is not none,
    is_archived: project.is_archived,
    is_archiving: project.is_archiving,
  }
}

export mutation add(_: Staff, edit db: State, edit tx: Tx, setup: Setup) -> Text {
  skip_idle_weeks(edit db, tx.now)
  id = tx.new_id()
  setups.check_name(db, id, setup.name)
  Team { lead_id, member_ids } = setups.checked_team(db, tx, id, setup)
  db.projects.insert(id, Project { name: setup.name, goal: setup.goal, lead_id, member_ids })
  id
}

export mutation update(
  staff: Staff,
  edit db: State,
  edit tx: Tx,
  id: Text,
  change: Edit<Setup>,
) -> Setup {
  saved = access.visible_project(db, User.of_staff(staff), id)
  setup = change.over(setup_of(saved))
  setups.check_name(db, id, setup.name)
  team = setups.checked_team(db, tx, id, setup)
  renamed = Project { ..saved, name: setup.name, goal: setup.goal }
  project = waiting_changes.with_team(renamed, team, db.has_color(id))
  db.projects.put(id, project)
  setup_of(project)
}

export mutation set_archived(
  staff: Staff,
  edit db: State,
  edit tx: Tx,
  id: Text,
  is_archived: Bool,
) {
  saved = access.visible_project(db, User.of_staff(staff), id)
  if not is_archived { skip_idle_weeks(edit db, tx.now) }
  waits = is_archived and not saved.is_archived and db.has_color(id)
  project = Project { ..saved, is_archived: is_archived and not waits, is_archiving: waits }
  db.projects.put(id, project)
}

// Nobody can close a week while no project is active, so it may be long over.
fn skip_idle_weeks(edit db: State, now: Moment) {
  if not db.is_week_in_use() { db.open_week = max(db.open_week, weeks.week_of(now)) }
}
