// A project's form, and the checks on what's sent in it. Each check fails with what the director is
// told.
import calls
import json
import server/backend { Tx }
import ../share/project_names
import ./account
import ./state { Goal, Project, ProjectName, State, Team }

// What a director's form says about a project.
pub data Setup { name: ProjectName, goal: Goal = "", lead_id: Text?, member_ids: List<Text> = [] }

// The form shows a change that's waiting, so that saving a new goal doesn't undo it.
pub fn setup_of(project: Project) -> Setup {
  Project { name, goal, lead_id, member_ids, .. } = project.after_close()
  Setup { name, goal, lead_id, member_ids }
}

pub fn check_name(db: State, project_id: Str, name: Str) {
  // A project may keep a name that only an earlier release would have allowed.
  if db.projects.get(project_id)?.name == name { return }

  if project_names.has_line_break(name) {
    fail calls.invalid("A name can't have a line break in it.", field: "name")
  }

  key = project_names.key_of(name)
  if key.is_empty() { fail calls.invalid(blank_name_message(), field: "name") }

  if db.projects.all_with_key(it => it.visible_name, key).keys().any(id => id != project_id) {
    fail calls.invalid("Another project has that name.", field: "name")
  }
}

// A name with nothing visible is refused in ProjectName's words for a blank one. A `where` can't
// take its message from a constant, so this asks the type.
fn blank_name_message() -> Text {
  _ = json.decode<ProjectName>(`""`) catch refusal { return "{refusal.reason}" }
  panic("a blank name is always refused")
}

// Returns the team that the form asks for, with each member once.
pub fn checked_team(db: State, tx: Tx, project_id: Str, setup: Setup) -> Team {
  team = chosen_team(setup)
  if not (db.names.has(team.lead_id) and team.member_ids.all(id => db.names.has(id))) {
    fail calls.invalid("One of those people no longer has an account.")
  }

  check_disabled_seats(db, tx, project_id, team)
  team
}

fn chosen_team(setup: Setup) -> Team {
  lead_id = setup.lead_id else fail calls.invalid("Choose a lead.", field: "lead_id")
  member_ids = Set.of(setup.member_ids).into_list()
  if member_ids.has(lead_id) {
    fail calls.invalid("The lead can't also be one of the members.", field: "member_ids")
  }

  Team { lead_id, member_ids }
}

// Someone who is disabled may only keep the seat that they'd have after the close anyway.
fn check_disabled_seats(db: State, tx: Tx, project_id: Str, team: Team) {
  planned = db.projects.get(project_id).map(it => it.after_close())
  if is_disabled(tx, team.lead_id) and planned?.lead_id != team.lead_id {
    name = account.name_of(db, team.lead_id)
    fail calls.invalid("{name} is disabled, so can't be made the lead.", field: "lead_id")
  }

  for member_id in team.member_ids {
    if is_disabled(tx, member_id) and planned?.member_ids.has(member_id) != true {
      name = account.name_of(db, member_id)
      fail calls.invalid("{name} is disabled, so can't be added as a member.", field: "member_ids")
    }
  }
}

fn is_disabled(tx: Tx, person_id: Str) -> Bool { tx.members.get(person_id)?.disabled == true }
