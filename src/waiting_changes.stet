// A project's team is fixed from its first color of the week, so a change then waits for the close.
import ./state { Project, Team }

pub fn with_team(project: Project, team: Team, waits: Bool) -> Project {
  if waits {
    return Project { ..project, next_team: change_of_team(project, team) }
  }

  Project { ..project, lead_id: team.lead_id, member_ids: team.member_ids, next_team: none }
}

// Saving the same people, in any order, takes back a change that was waiting.
fn change_of_team(project: Project, wanted: Team) -> Team? {
  is_same =
    wanted.lead_id == project.lead_id and wanted.member_ids.sorted() == project.member_ids.sorted()
  if is_same { none } else { wanted }
}
