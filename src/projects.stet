// How directors set up projects.
import calls { Edit }
import unicode
import server/backend { Staff, Tx, User }
import ../share/weeks
import ./access
import ./state { Goal, Project, ProjectName, State }

// What a director's form says about a project.
pub data Setup { name: ProjectName, goal: Goal = "", lead_id: Text?, member_ids: List<Text> = [] }

pub data Settings { setup: Setup, is_archived: Bool }

export query settings(staff: Staff, db: State, id: Text) -> Settings {
  project = access.visible_project(db, User.of_staff(staff), id)
  Settings { setup: setup_of(project), is_archived: project.is_archived }
}

export mutation add(_: Staff, edit db: State, edit tx: Tx, setup: Setup) -> Text {
  skip_idle_weeks(edit db, tx.now)
  id = tx.new_id()
  db.projects.insert(id, checked_project(db, id, setup))
  id
}

export mutation update(staff: Staff, edit db: State, id: Text, change: Edit<Setup>) -> Setup {
  saved = access.visible_project(db, User.of_staff(staff), id)
  var project = checked_project(db, id, change.over(setup_of(saved)))
  project.is_archived = saved.is_archived
  db.projects.put(id, project)
  setup_of(project)
}

export mutation set_archived(
  staff: Staff,
  edit db: State,
  edit tx: Tx,
  id: Text,
  is_archived: Bool,
) {
  saved = access.visible_project(db, User.of_staff(staff), id)
  if not is_archived { skip_idle_weeks(edit db, tx.now) }
  db.projects.put(id, Project { ..saved, is_archived })
}

// Nobody can close a week while no project is active, so it may be long over.
fn skip_idle_weeks(edit db: State, now: Moment) {
  if not db.is_week_in_use() { db.open_week = max(db.open_week, weeks.week_of(now)) }
}

fn setup_of(project: Project) -> Setup {
  Project { name, goal, lead_id, member_ids, .. } = project
  Setup { name, goal, lead_id, member_ids }
}

// Returns the project to save under `id`, or says what's wrong with the form.
fn checked_project(db: State, id: Str, setup: Setup) -> Project {
  if db.projects.find(it => it.name, unicode.name_key(setup.name)) is some((other_id, _))
      and other_id != id {
    fail calls.invalid("Another project has that name.", field: "name")
  }

  lead_id = setup.lead_id else fail calls.invalid("Choose a lead.", field: "lead_id")
  member_ids = Set.of(setup.member_ids).into_list()
  if member_ids.has(lead_id) {
    fail calls.invalid("The lead can't also be one of the members.", field: "member_ids")
  }

  if not (db.names.has(lead_id) and member_ids.all(member_id => db.names.has(member_id))) {
    fail calls.invalid("One of those people no longer has an account.")
  }

  Project { name: setup.name, goal: setup.goal, lead_id, member_ids }
}
