// How directors set up projects.
import calls { Edit }
import server/backend { Staff, Tx, User }
import ../share/project_names
import ../share/weeks
import ./access
import ./account
import ./state { Goal, Project, ProjectName, State, Team }

// What a director's form says about a project.
pub data Setup { name: ProjectName, goal: Goal = "", lead_id: Text?, member_ids: List<Text> = [] }

// Who takes over at the close. Saving `taken_back` keeps this week's people instead.
pub data NextTeam { lead_name: Text, member_names: List<Text>, taken_back: Setup }

pub data Named { id: Text, name: Text }
pub data Lineup { lead: Named, members: List<Named> }

pub data Settings {
  setup: Setup,
  lineup: Lineup,  // The people in `setup`, so that the page never has one without their name.
  is_archived: Bool,
  has_color: Bool,
  next_team: NextTeam?,
  is_archiving: Bool,
}

export query settings(staff: Staff, db: State, id: Text) -> Settings {
  project = access.visible_project(db, User.of_staff(staff), id)
  setup = setup_of(project)
  Settings {
    setup,
    lineup: lineup_of(db, project.after_close()),
    is_archived: project.is_archived,
    has_color: db.has_color(id),
    next_team: project.next_team.map(team => NextTeam {
      lead_name: account.name_of(db, team.lead_id),
      member_names: account.names_of(db, team.member_ids),
      taken_back: Setup { ..setup, lead_id: project.lead_id, member_ids: project.member_ids },
    }),
    is_archiving: project.is_archiving,
  }
}

fn lineup_of(db: State, project: Project) -> Lineup {
  Lineup { lead: named(db, project.lead_id), members: project.member_ids.map(id => named(db, id)) }
}

fn named(db: State, id: Str) -> Named { Named { id, name: account.name_of(db, id) } }

export mutation add(_: Staff, edit db: State, edit tx: Tx, setup: Setup) -> Text {
  skip_idle_weeks(edit db, tx.now)
  id = tx.new_id()
  db.projects.insert(id, checked_project(db, tx, id, setup))
  id
}

export mutation update(
  staff: Staff,
  edit db: State,
  edit tx: Tx,
  id: Text,
  change: Edit<Setup>,
) -> Setup {
  saved = access.visible_project(db, User.of_staff(staff), id)
  Project { name, goal, lead_id, member_ids, .. } =
    checked_project(db, tx, id, change.over(setup_of(saved)))
  team = Team { lead_id, member_ids }
  project = with_team(Project { ..saved, name, goal }, team, db.has_color(id))
  db.projects.put(id, project)
  setup_of(project)
}

// The projects that disabling someone would affect, in order of name. `leaving_at_close` is part of
// `leaving`.
pub data Departure {
  leaving: List<Text> = [],
  leaving_at_close: List<Text> = [],
  needing_lead: List<Text> = [],
}

export query departure(_: Staff, db: State, person_id: Text) -> Departure {
  claim succeeds and every id: Text {
    if db.projects.row(id) is some(project) { warns_of(result, project, person_id) }
  }

  rows = db.projects.all().to_list()
  departure_from(rows.map(((id, project)) => (project, db.has_color(id))), person_id)
}

// Each project comes with whether it has a color.
fn departure_from(projects: [(Project, Bool)], person_id: Str) -> Departure {
  claim every it in projects { warns_of(result, it.0, person_id) }

  var found = Departure {}
  sorted = projects.sorted_by(it => project_names.sort_key(it.0.name))
  for done, (project, has_color) in sorted {
    invariant every i in 0..done { warns_of(found, sorted[i].0, person_id) }

    next = project.after_close()
    if next.lead_id == person_id {
      found.needing_lead.push(project.name)
    } else if project.lead_id == person_id or project.member_ids.has(person_id) {
      found.leaving.push(project.name)
      if has_color { found.leaving_at_close.push(project.name) }
    } else if next.member_ids.has(person_id) {
      found.leaving.push(project.name)
    }
  }

  found
}

// Whether the director is told of this project, if the person is to be its member or its lead.
pub spec fn warns_of(told: Departure, project: Project, person_id: Str) -> Bool {
  next = project.after_close()
  (told.leaving.has(project.name) or not next.member_ids.has(person_id))
    and (told.needing_lead.has(project.name) or next.lead_id != person_id)
}

// Takes someone off every project that they'd be a member of after the close.
pub fn remove_member(edit db: State, person_id: Str) {
  claim every id: Text {
    db.projects.row(id)
      == (old db).projects.row(id).map(it => without_member(it, person_id, (old db).has_color(id)))
  }

  rows = db.projects.all().to_list()
  for done, (id, project) in rows {
    invariant every i in 0..done {
      db.projects.row(rows[i].0)
        == without_member(rows[i].1, person_id, (old db).has_color(rows[i].0))
    }

    invariant every key: Text {
      was = (old db).projects.row(key)
      db.projects.row(key) == was
        or db.projects.row(key)
          == was.map(it => without_member(it, person_id, (old db).has_color(key)))
    }

    changed = without_member(project, person_id, db.has_color(id))
    if changed != project { db.projects.put(id, changed) }
  }
}

fn without_member(project: Project, person_id: Str, has_color: Bool) -> Project {
  claim keeps_others(result, project, person_id)

  next = project.after_close()
  if not next.member_ids.has(person_id) { return project }
  team = Team { lead_id: next.lead_id, member_ids: next.member_ids.filter(it => it != person_id) }

  // This mustn't hurry a change that's already waiting.
  with_team(project, team, has_color or project.next_team is not none)
}

// Whether nothing about a project has changed, now or from the close, but one person's ceasing to
// be a member.
pub spec fn keeps_others(after: Project?, before: Project?, person_id: Str) -> Bool {
  (some(now), some(was)) = (after, before) else return after is none and before is none
  (next, planned) = (now.after_close(), was.after_close())
  (now.name, now.goal, now.is_archived, now.is_archiving)
      == (was.name, was.goal, was.is_archived, was.is_archiving)
    and now.lead_id == was.lead_id
    and next.lead_id == planned.lead_id
    and (was.member_ids.has(person_id) or not now.member_ids.has(person_id))
    and every other: Text {
      other == person_id
        or (now.member_ids.has(other) == was.member_ids.has(other)
          and next.member_ids.has(other) == planned.member_ids.has(other))
    }
}

// Whether they're no member from the close, or already if the project had nothing to wait for.
pub spec fn has_left(db: State, before: State, id: Str, person_id: Str) -> Bool {
  now = db.projects.row(id) else return true
  may_wait = before.has_color(id) or before.projects.row(id)?.next_team is not none
  not now.after_close().member_ids.has(person_id)
    and (may_wait or not now.member_ids.has(person_id))
}

fn with_team(project: Project, team: Team, waits: Bool) -> Project {
  if waits {
    return Project { ..project, next_team: change_of_team(project, team) }
  }

  Project { ..project, lead_id: team.lead_id, member_ids: team.member_ids, next_team: none }
}

// Saving the same people, in any order, takes back a change that was waiting.
fn change_of_team(project: Project, wanted: Team) -> Team? {
  is_same =
    wanted.lead_id == project.lead_id and wanted.member_ids.sorted() == project.member_ids.sorted()
  if is_same { none } else { wanted }
}

export mutation set_archived(
  staff: Staff,
  edit db: State,
  edit tx: Tx,
  id: Text,
  is_archived: Bool,
) {
  saved = access.visible_project(db, User.of_staff(staff), id)
  if not is_archived { skip_idle_weeks(edit db, tx.now) }
  waits = is_archived and not saved.is_archived and db.has_color(id)
  project = Project { ..saved, is_archived: is_archived and not waits, is_archiving: waits }
  db.projects.put(id, project)
}

// Nobody can close a week while no project is active, so it may be long over.
fn skip_idle_weeks(edit db: State, now: Moment) {
  if not db.is_week_in_use() { db.open_week = max(db.open_week, weeks.week_of(now)) }
}

// The form shows a change that's waiting, so that saving a new goal doesn't undo it.
fn setup_of(project: Project) -> Setup {
  Project { name, goal, lead_id, member_ids, .. } = project.after_close()
  Setup { name, goal, lead_id, member_ids }
}

// Returns the project to save under `id`, or says what's wrong with the form.
fn checked_project(db: State, tx: Tx, id: Str, setup: Setup) -> Project {
  // A project may keep a name that only an earlier release would have allowed.
  if db.projects.get(id)?.name != setup.name { check_new_name(db, id, setup.name) }

  lead_id = setup.lead_id else fail calls.invalid("Choose a lead.", field: "lead_id")
  member_ids = Set.of(setup.member_ids).into_list()
  if member_ids.has(lead_id) {
    fail calls.invalid("The lead can't also be one of the members.", field: "member_ids")
  }

  if not (db.names.has(lead_id) and member_ids.all(member_id => db.names.has(member_id))) {
    fail calls.invalid("One of those people no longer has an account.")
  }

  // Someone who is disabled may only keep the seat that they'd have after the close anyway.
  planned = db.projects.get(id).map(it => it.after_close())
  if is_disabled(tx, lead_id) and planned?.lead_id != lead_id {
    name = account.name_of(db, lead_id)
    fail calls.invalid("{name} is disabled, so can't be made the lead.", field: "lead_id")
  }

  for member_id in member_ids {
    if is_disabled(tx, member_id) and planned?.member_ids.has(member_id) != true {
      name = account.name_of(db, member_id)
      fail calls.invalid("{name} is disabled, so can't be added as a member.", field: "member_ids")
    }
  }

  Project { name: setup.name, goal: setup.goal, lead_id, member_ids }
}

fn check_new_name(db: State, id: Str, name: Str) {
  if project_names.has_line_break(name) {
    fail calls.invalid("A name can't have a line break in it.", field: "name")
  }

  key = project_names.key_of(name)
  if key.is_empty() {
    fail calls.invalid("Enter a name of up to 60 characters.", field: "name")
  }

  if db.projects.all_with_key(it => it.read_name, key).keys().any(other_id => other_id != id) {
    fail calls.invalid("Another project has that name.", field: "name")
  }
}

fn is_disabled(tx: Tx, person_id: Str) -> Bool { tx.members.get(person_id)?.disabled == true }
