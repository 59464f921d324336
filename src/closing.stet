// How a director follows the open week, and closes it.
import calls
import fields
import server/backend { Staff, Tx, User }
import ../share/weeks { Week }
import ./access
import ./account
import ./roles { Role }
import ./state { Project, State }

// How far a project has got with its check-in. This has no colors, and doesn't say who has replied.
pub data Turnout {
  key project_id: Text,
  name: Text,
  lead_name: Text,
  is_declared: Bool,
  reply_count: Int,
  team_size: Int,
  has_waiting_change: Bool,
}

pub Turnout is fields.Fields

pub data OpenWeek { week: Week, projects: List<Turnout> }

export query open_week(staff: Staff, db: State) -> OpenWeek {
  claim if staff.role >= Role.director.rank() {
    succeeds
      and result.projects.map(it => it.project_id) == access.ids_where(db, it => not it.is_archived)
  }

  projects = access.active_projects(db, User.of_staff(staff)).map(((id, project)) => Turnout {
    project_id: id,
    name: project.name,
    lead_name: account.name_of(db, project.lead_id),
    is_declared: db.has_any_declaration(id),
    reply_count: db.reply_count(id),
    team_size: project.member_ids.size,
    has_waiting_change: project.has_waiting_change(),
  })

  OpenWeek { week: db.open_week, projects }
}

// `week` is the one that the director was shown, so two who press at once close only one week.
export mutation close(_: Staff, edit db: State, edit tx: Tx, week: Week) {
  spec has_active_project = any id: Text { (old db).projects.row(id)?.is_archived == false }
  spec has_begun = week <= weeks.week_of(old tx.now)
  claim succeeds == (has_active_project and week == old db.open_week and has_begun)
  claim if fails { identical(db, old db) }
  claim if succeeds {
    db.open_week > week and db.open_week == weeks.week_after(week, tx.now)
  }

  // What was waiting takes effect, and nothing is left to wait.
  claim if succeeds {
    every id: Text {
      if (old db).projects.row(id) is some(was) {
        db.projects.row(id) is some(now) and has_caught_up(now, was)
      }
    }
  }

  if db.projects.all().values().all(project => project.is_archived) {
    fail calls.invalid("Add a project first.")
  }

  if week < db.open_week { fail calls.invalid("That week has already been closed.") }
  if week > db.open_week { fail calls.invalid("That week isn't open yet.") }
  if week > weeks.week_of(tx.now) { fail calls.invalid("That week hasn't begun.") }
  db.close_week(tx)
}

spec fn has_caught_up(now: Project, was: Project) -> Bool {
  now.lead_id == (was.next_team?.lead_id else was.lead_id)
    and now.member_ids == (was.next_team?.member_ids else was.member_ids)
    and now.is_archived == (was.is_archived or was.is_archiving)
    and now.next_team is none
    and not now.is_archiving
}
