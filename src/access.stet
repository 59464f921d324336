// Who may see and do what. An export that anyone signed in may call gets its rows from these
// functions, and doesn't test the user itself. One that's only for directors takes `Staff`.
import calls
import server/backend { User }
import server/private_rows
import ./roles { Role }
import ./state { Declaration, Project, State }

pub type Seat = lead | member

pub fn is_director(user: User) -> Bool { user.role >= Role.director.rank() }

pub fn seat_of(user: User, project: Project) -> Seat? {
  if project.lead_id == user.id { return :lead }
  if project.member_ids.has(user.id) { return :member }
  none
}

fn may_see(user: User, project: Project) -> Bool {
  is_director(user) or seat_of(user, project) is not none
}

// Someone else's project is refused in the same words as one that doesn't exist.
pub fn visible_project(db: State, user: User, id: Str) -> Project {
  claim succeeds
    == (db.projects.row(id) is some(saved)
      and (user.role >= Role.director.rank()
        or saved.lead_id == user.id
        or saved.member_ids.has(user.id)))

  if db.projects.get(id) is some(project) and may_see(user, project) { return project }
  fail calls.not_found("That project doesn't exist, or you aren't on it.")
}

// Returns the projects that the user may see, each with its id.
pub fn visible_projects(db: State, user: User) -> List<(Text, Project)> {
  db.projects.all().to_list().filter(((_, project)) => may_see(user, project))
}

pub fn active_projects(db: State, user: User) -> List<(Text, Project)> {
  visible_projects(db, user).filter(((_, project)) => not project.is_archived)
}

pub fn archived_projects(db: State, user: User) -> List<(Text, Project)> {
  visible_projects(db, user).filter(((_, project)) => project.is_archived)
}

// Returns the active projects that the user leads or is a member of.
pub fn own_projects(db: State, user: User) -> List<(Text, Project)> {
  active_projects(db, user).filter(((_, project)) => seat_of(user, project) is not none)
}

// Fails unless the user may give this project a color from that seat.
pub fn check_seat(db: State, user: User, project_id: Str, seat: Seat) {
  project = visible_project(db, user, project_id)
  if project.is_archived { fail calls.forbidden("That project has been archived.") }
  if seat_of(user, project) != seat {
    fail calls.forbidden(match seat {
      :lead => "Only the project's lead can declare its color."
      :member => "Only the project's members can reply."
    })
  }
}

// Until the close, a declaration can be read only by the lead who made it.
pub fn own_declaration(db: State, user: User, project_id: Str) -> Declaration? {
  claim if result is not none {
    db.declarations.row((db.open_week, project_id))?.owner == user.id
  }

  sealed = try db.declarations.get((db.open_week, project_id))
  try sealed.read(private_rows.read_as(user.id))
}
