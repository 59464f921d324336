// The weekly check-in, in which a lead declares a color and each member replies with one.
import calls { Edit }
import server/backend { Tx, User }
import ../share/colors { Color }
import ../share/weeks { Week }
import ../share/worries { Ticks }
import ./access { Seat }
import ./account
import ./follow_ups
import ./state { Project, State }

pub data DeclarationForm { color: Color, note: state.Note = "" }

// What one project asks of the user this week. `declaration` is only ever their own.
pub data Question {
  key project_id: Text,
  name: Text,
  goal: Text,
  seat: Seat,
  is_answered: Bool,
  declaration: DeclarationForm?,
  reply_count: Int,
  member_names: List<Text>,
  open_follow_ups: List<follow_ups.Listed>,
}

pub data CheckIn { week: Week, questions: List<Question> }

export query mine(user: User, db: State) -> CheckIn {
  claim succeeds and result.week == db.open_week
  claim succeeds
    and result.questions.map(it => it.project_id)
      == access.ids_where(db, it => access.is_on(user, it) and not it.is_archived)

  // A member is told that their reply is sealed just when it's there to be counted.
  claim succeeds and every it in result.questions {
    if db.projects.row(it.project_id)?.lead_id != user.id {
      it.is_answered == db.has_replied(it.project_id, user.id)
    }
  }

  questions = access.own_projects(db, user).map(((id, project)) => question(db, user, id, project))
  CheckIn { week: db.open_week, questions }
}

fn question(db: State, user: User, project_id: Str, project: Project) -> Question {
  seat = access.seat_of(user, project) else panic("it's one of their own projects")
  Question {
    project_id,
    name: project.name,
    goal: project.goal,
    seat,
    is_answered: has_answered(db, project_id, project, user.id),
    declaration: own_declaration(db, user, project_id),
    reply_count: db.reply_count(project_id),
    member_names: account.names_of(db, project.member_ids),
    open_follow_ups: follow_ups.listed(db, db.open_follow_ups(project_id)),
  }
}

// The reminders go by this too, so they agree with each person's own screen.
pub fn has_answered(db: State, project_id: Str, project: Project, person_id: Str) -> Bool {
  if person_id == project.lead_id { return db.has_declaration_by(project_id, person_id) }
  db.has_replied(project_id, person_id)
}

fn own_declaration(db: State, user: User, project_id: Str) -> DeclarationForm? {
  saved = try db.own_declaration(user, project_id)
  DeclarationForm { color: saved.color, note: saved.note }
}

export mutation reply(
  user: User,
  edit db: State,
  edit tx: Tx,
  project_id: Text,
  week: Week,
  color: Color,
  worries: Ticks = [],
) {
  spec is_member = (old db).projects.row(project_id) is some(project)
    and not project.is_archived
    and project.member_ids.has(user.id)
  claim succeeds == (is_member and week == old db.open_week)
  claim if succeeds {
    db.adds_reply(old db, (week, project_id, tx.user_id), color, worries)
  }

  // A late reply is refused, and isn't counted toward any week.
  claim if week < old db.open_week { fails and identical(db, old db) }

  access.check_seat(db, user, project_id, :member)
  check_is_open(db, week)
  db.put_reply(tx, week, project_id, color, worries)
}

export mutation declare(
  user: User,
  edit db: State,
  project_id: Text,
  week: Week,
  change: Edit<DeclarationForm?>,
) -> DeclarationForm? {
  spec is_lead = (old db).projects.row(project_id) is some(project)
    and not project.is_archived
    and project.lead_id == user.id
  claim if succeeds { is_lead and week == old db.open_week }

  // The lead's color and note are saved as they were sent, unless their screen was out of date.
  claim if is_lead
      and week == old db.open_week
      and change.over(own_declaration(old db, user, project_id)) returns some(sent) {
    wanted = state.Declaration { color: sent.color, note: sent.note }
    succeeds and db.adds_declaration(old db, (week, project_id), user.id, wanted)
  }

  claim if week < old db.open_week { fails and identical(db, old db) }

  access.check_seat(db, user, project_id, :lead)
  check_is_open(db, week)
  declaration =
    change.over(own_declaration(db, user, project_id)) else fail calls.invalid("Choose a color.")
  saved = state.Declaration { color: declaration.color, note: declaration.note }
  db.put_declaration(user, week, project_id, saved)
  declaration
}

// Each call names the week that its sender was shown, so a late one can't count toward the next.
fn check_is_open(db: State, week: Week) {
  if week < db.open_week {
    fail calls.invalid("That week has been closed, so your color wasn't counted.")
  }

  if week > db.open_week { fail calls.invalid("That week isn't open yet.") }
}
