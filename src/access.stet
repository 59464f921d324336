// Who may see and do what. An export that anyone signed in may call gets its rows from these
// functions, and doesn't test the user itself. One that's only for directors takes `Staff`.
import calls
import server/backend { User }
import ./roles { Role }
import ./state { Project, State }

pub type Seat = lead | member

pub fn is_director(user: User) -> Bool { user.role >= Role.director.rank() }

pub fn seat_of(user: User, project: Project) -> Seat? {
  if project.lead_id == user.id { return :lead }
  if project.member_ids.has(user.id) { return :member }
  none
}

fn may_see(user: User, project: Project) -> Bool {
  is_director(user) or seat_of(user, project) is not none
}

// Claims use this in place of `may_see`, so that one slip can't change both.
pub spec fn is_open_to(user: User, project: Project) -> Bool {
  user.role >= Role.director.rank() or is_on(user, project)
}

pub spec fn is_on(user: User, project: Project) -> Bool {
  project.lead_id == user.id or project.member_ids.has(user.id)
}

pub spec fn projects_where(db: State, is_wanted: fn(Project) -> Bool) -> [(Text, Project)] {
  db.projects.entries().filter(row => is_wanted(row.1))
}

pub spec fn ids_where(db: State, is_wanted: fn(Project) -> Bool) -> [Text] {
  projects_where(db, is_wanted).map(row => row.0)
}

// Someone else's project is refused in the same words as one that doesn't exist.
pub fn visible_project(db: State, user: User, id: Str) -> Project {
  claim succeeds == (db.projects.row(id) is some(saved) and is_open_to(user, saved))

  if db.projects.get(id) is some(project) and may_see(user, project) { return project }
  fail calls.not_found("That project doesn't exist, or you aren't on it.")
}

// Returns the projects that the user may see, each with its id.
pub fn visible_projects(db: State, user: User) -> List<(Text, Project)> {
  claim result == projects_where(db, it => is_open_to(user, it))

  visible_where(db, user, _ => true)
}

pub fn active_projects(db: State, user: User) -> List<(Text, Project)> {
  claim result == projects_where(db, it => is_open_to(user, it) and not it.is_archived)

  visible_where(db, user, project => not project.is_archived)
}

pub fn archived_projects(db: State, user: User) -> List<(Text, Project)> {
  claim result == projects_where(db, it => is_open_to(user, it) and it.is_archived)

  visible_where(db, user, project => project.is_archived)
}

// Returns the active projects that the user leads or is a member of.
pub fn own_projects(db: State, user: User) -> List<(Text, Project)> {
  claim result == projects_where(db, it => is_on(user, it) and not it.is_archived)

  visible_where(db, user, project => not project.is_archived and seat_of(user, project) is not none)
}

fn visible_where(db: State, user: User, is_wanted: fn(Project) -> Bool) -> List<(Text, Project)> {
  db.projects.all()
    .to_list()
    .filter(((_, project)) => may_see(user, project) and is_wanted(project))
}

// Fails unless the user may give this project a color from that seat.
pub fn check_seat(db: State, user: User, project_id: Str, seat: Seat) {
  project = visible_project(db, user, project_id)
  if project.is_archived { fail calls.forbidden("That project has been archived.") }
  if seat_of(user, project) != seat {
    fail calls.forbidden(match seat {
      :lead => "Only the project's lead can declare its color."
      :member => "Only the project's members can reply."
    })
  }
}
