// How directors add, change and archive projects.
import calls { Edit }
import server/backend { Staff, Tx, User }
import ../share/weeks
import ./access
import ./account
import ./setups { Setup, setup_of }
import ./state { Project, State, Team }
import ./waiting_changes

// Who takes over at the close. Saving `taken_back` keeps this week's people instead.
pub data NextTeam { lead_name: Text, member_names: List<Text>, taken_back: Setup }

pub data Named { id: Text, name: Text }
pub data Lineup { lead: Named, members: List<Named> }

pub data Settings {
  setup: Setup,
  lineup: Lineup,  // The people in `setup`, so that the page never has one without their name.
  is_archived: Bool,
  has_color: Bool,
  next_team: NextTeam?,
  is_archiving: Bool,
}

export query settings(staff: Staff, db: State, id: Text) -> Settings {
  project = access.visible_project(db, User.of_staff(staff), id)
  setup = setup_of(project)
  Settings {
    setup,
    lineup: lineup_of(db, project.after_close()),
    is_archived: project.is_archived,
    has_color: db.has_color(id),
    next_team: project.next_team.map(team => NextTeam {
      lead_name: account.name_of(db, team.lead_id),
      member_names: account.names_of(db, team.member_ids),
      taken_back: Setup { ..setup, lead_id: project.lead_id, member_ids: project.member_ids },
    }),
    is_archiving: project.is_archiving,
  }
}

fn lineup_of(db: State, project: Project) -> Lineup {
  Lineup { lead: named(db, project.lead_id), members: project.member_ids.map(id => named(db, id)) }
}

fn named(db: State, id: Str) -> Named { Named { id, name: account.name_of(db, id) } }

export mutation add(_: Staff, edit db: State, edit tx: Tx, setup: Setup) -> Text {
  skip_idle_weeks(edit db, tx.now)
  id = tx.new_id()
  setups.check_name(db, id, setup.name)
  Team { lead_id, member_ids } = setups.checked_team(db, tx, id, setup)
  db.projects.insert(id, Project { name: setup.name, goal: setup.goal, lead_id, member_ids })
  id
}

export mutation update(
  staff: Staff,
  edit db: State,
  edit tx: Tx,
  id: Text,
  change: Edit<Setup>,
) -> Setup {
  saved = access.visible_project(db, User.of_staff(staff), id)
  setup = change.over(setup_of(saved))
  setups.check_name(db, id, setup.name)
  team = setups.checked_team(db, tx, id, setup)
  renamed = Project { ..saved, name: setup.name, goal: setup.goal }
  project = waiting_changes.with_team(renamed, team, db.has_color(id))
  db.projects.put(id, project)
  setup_of(project)
}

export mutation set_archived(
  staff: Staff,
  edit db: State,
  edit tx: Tx,
  id: Text,
  is_archived: Bool,
) {
  saved = access.visible_project(db, User.of_staff(staff), id)
  if not is_archived { skip_idle_weeks(edit db, tx.now) }
  waits = is_archived and not saved.is_archived and db.has_color(id)
  project = Project { ..saved, is_archived: is_archived and not waits, is_archiving: waits }
  db.projects.put(id, project)
}

// Nobody can close a week while no project is active, so it may be long over.
fn skip_idle_weeks(edit db: State, now: Moment) {
  if not db.is_week_in_use() { db.open_week = max(db.open_week, weeks.week_of(now)) }
}
