// A project's team is fixed from its first color of the week, so a change then waits for the close.
// Until then, a director can take it back.
import calls { Edit }
import server/backend { Staff, User }
import server/members { Members }
import ./access
import ./account
import ./lineups { Lineup, lineup_of }
import ./setups { Setup, setup_of }
import ./state { database, Project, State, Team }

// Saving this week's own people takes back a change that was waiting.
pub fn with_team(project: Project, team: Team, waits: Bool) -> Project {
  if waits {
    next_team = if has_same_people(team, project.team()) { none } else { some(team) }
    return Project { ..project, next_team }
  }

  Project { ..project, lead_id: team.lead_id, member_ids: team.member_ids, next_team: none }
}

fn has_same_people(one: Team, other: Team) -> Bool {
  one.lead_id == other.lead_id and one.member_ids.sorted() == other.member_ids.sorted()
}

// Taking a change back keeps this week's team, apart from any disabled members who are leaving,
// since nothing may call that off. It's refused if it would bring back a disabled lead.
pub data TeamChange {
  next: Lineup,
  disabled_leavers: List<Text>,  // their names, in the order that they joined
  take_back: Edit<Setup>?,       // For projects.update. It's none if there's nothing else to undo.
}

// A query that takes `db` can't see who is disabled. Keep the work in `change_in`, which
// secrecy.stet proves.
export query team_change(staff: Staff, id: Text) -> TeamChange? {
  change_in(staff, database.state(), database.members(), id)
}

pub fn change_in(staff: Staff, db: State, accounts: Members, id: Str) -> TeamChange? {
  project = access.visible_project(db, User.of_staff(staff), id)
  next = try project.next_team
  leaver_ids = project.member_ids.filter(
    it => accounts.get(it)?.disabled == true and not next.member_ids.has(it)
  )
  kept = Team {
    lead_id: project.lead_id,
    member_ids: project.member_ids.filter(it => not leaver_ids.has(it)),
  }

  saved = setup_of(project)
  taken_back = Setup { ..saved, lead_id: kept.lead_id, member_ids: kept.member_ids }
  TeamChange {
    next: lineup_of(db, next),
    disabled_leavers: account.names_of(db, leaver_ids.sorted()),
    take_back: if has_same_people(kept, next) { none } else { Edit.of(saved, taken_back) },
  }
}
