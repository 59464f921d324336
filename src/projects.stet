// How directors set up projects.
import calls { Edit }
import server/backend { Staff, Tx, User }
import ../share/project_names
import ../share/weeks
import ./access
import ./account
import ./state { Goal, Project, ProjectName, State, Team }
import ./waiting_changes

// What a director's form says about a project.
pub data Setup { name: ProjectName, goal: Goal = "", lead_id: Text?, member_ids: List<Text> = [] }

// Who takes over at the close. Saving `taken_back` keeps this week's people instead.
pub data NextTeam { lead_name: Text, member_names: List<Text>, taken_back: Setup }

pub data Named { id: Text, name: Text }
pub data Lineup { lead: Named, members: List<Named> }

pub data Settings {
  setup: Setup,
  lineup: Lineup,  // The people in `setup`, so that the page never has one without their name.
  is_archived: Bool,
  has_color: Bool,
  next_team: NextTeam?,
  is_archiving: Bool,
}

export query settings(staff: Staff, db: State, id: Text) -> Settings {
  project = access.visible_project(db, User.of_staff(staff), id)
  setup = setup_of(project)
  Settings {
    setup,
    lineup: lineup_of(db, project.after_close()),
    is_archived: project.is_archived,
    has_color: db.has_color(id),
    next_team: project.next_team.map(team => NextTeam {
      lead_name: account.name_of(db, team.lead_id),
      member_names: account.names_of(db, team.member_ids),
      taken_back: Setup { ..setup, lead_id: project.lead_id, member_ids: project.member_ids },
    }),
    is_archiving: project.is_archiving,
  }
}

fn lineup_of(db: State, project: Project) -> Lineup {
  Lineup { lead: named(db, project.lead_id), members: project.member_ids.map(id => named(db, id)) }
}

fn named(db: State, id: Str) -> Named { Named { id, name: account.name_of(db, id) } }

export mutation add(_: Staff, edit db: State, edit tx: Tx, setup: Setup) -> Text {
  skip_idle_weeks(edit db, tx.now)
  id = tx.new_id()
  db.projects.insert(id, checked_project(db, tx, id, setup))
  id
}

export mutation update(
  staff: Staff,
  edit db: State,
  edit tx: Tx,
  id: Text,
  change: Edit<Setup>,
) -> Setup {
  saved = access.visible_project(db, User.of_staff(staff), id)
  Project { name, goal, lead_id, member_ids, .. } =
    checked_project(db, tx, id, change.over(setup_of(saved)))
  team = Team { lead_id, member_ids }
  project = waiting_changes.with_team(Project { ..saved, name, goal }, team, db.has_color(id))
  db.projects.put(id, project)
  setup_of(project)
}

export mutation set_archived(
  staff: Staff,
  edit db: State,
  edit tx: Tx,
  id: Text,
  is_archived: Bool,
) {
  saved = access.visible_project(db, User.of_staff(staff), id)
  if not is_archived { skip_idle_weeks(edit db, tx.now) }
  waits = is_archived and not saved.is_archived and db.has_color(id)
  project = Project { ..saved, is_archived: is_archived and not waits, is_archiving: waits }
  db.projects.put(id, project)
}

// Nobody can close a week while no project is active, so it may be long over.
fn skip_idle_weeks(edit db: State, now: Moment) {
  if not db.is_week_in_use() { db.open_week = max(db.open_week, weeks.week_of(now)) }
}

// The form shows a change that's waiting, so that saving a new goal doesn't undo it.
fn setup_of(project: Project) -> Setup {
  Project { name, goal, lead_id, member_ids, .. } = project.after_close()
  Setup { name, goal, lead_id, member_ids }
}

// Returns the project to save under `id`, or says what's wrong with the form.
fn checked_project(db: State, tx: Tx, id: Str, setup: Setup) -> Project {
  // A project may keep a name that only an earlier release would have allowed.
  if db.projects.get(id)?.name != setup.name { check_new_name(db, id, setup.name) }

  lead_id = setup.lead_id else fail calls.invalid("Choose a lead.", field: "lead_id")
  member_ids = Set.of(setup.member_ids).into_list()
  if member_ids.has(lead_id) {
    fail calls.invalid("The lead can't also be one of the members.", field: "member_ids")
  }

  if not (db.names.has(lead_id) and member_ids.all(member_id => db.names.has(member_id))) {
    fail calls.invalid("One of those people no longer has an account.")
  }

  // Someone who is disabled may only keep the seat that they'd have after the close anyway.
  planned = db.projects.get(id).map(it => it.after_close())
  if is_disabled(tx, lead_id) and planned?.lead_id != lead_id {
    name = account.name_of(db, lead_id)
    fail calls.invalid("{name} is disabled, so can't be made the lead.", field: "lead_id")
  }

  for member_id in member_ids {
    if is_disabled(tx, member_id) and planned?.member_ids.has(member_id) != true {
      name = account.name_of(db, member_id)
      fail calls.invalid("{name} is disabled, so can't be added as a member.", field: "member_ids")
    }
  }

  Project { name: setup.name, goal: setup.goal, lead_id, member_ids }
}

fn check_new_name(db: State, id: Str, name: Str) {
  if project_names.has_line_break(name) {
    fail calls.invalid("A name can't have a line break in it.", field: "name")
  }

  key = project_names.key_of(name)
  if key.is_empty() {
    fail calls.invalid("Enter a name of up to 60 characters.", field: "name")
  }

  if db.projects.all_with_key(it => it.read_name, key).keys().any(other_id => other_id != id) {
    fail calls.invalid("Another project has that name.", field: "name")
  }
}

fn is_disabled(tx: Tx, person_id: Str) -> Bool { tx.members.get(person_id)?.disabled == true }
