// What happens when someone leaves. A director is shown which projects that affects, and then
// disables them.
import calls { Seen }
import server/backend { Staff, Tx }
import server/members
import ../share/project_names
import ./people
import ./state { database, Project, State, Team }
import ./waiting_changes

// The projects that disabling someone would affect, in order of name. `leaving_at_close` is part of
// `leaving`.
pub data Departure {
  leaving: List<Text> = [],
  leaving_at_close: List<Text> = [],
  needing_lead: List<Text> = [],
}

export query departure(_: Staff, db: State, person_id: Text) -> Departure {
  claim succeeds and every id: Text {
    if db.projects.row(id) is some(project) { warns_of(result, project, person_id) }
  }

  rows = db.projects.all().to_list()
  departure_from(rows.map(((id, project)) => (project, db.has_color(id))), person_id)
}

// Each project comes with whether it has a color.
fn departure_from(projects: [(Project, Bool)], person_id: Str) -> Departure {
  claim every it in projects { warns_of(result, it.0, person_id) }

  var found = Departure {}
  sorted = projects.sorted_by(it => project_names.sort_key(it.0.name))
  for done, (project, has_color) in sorted {
    invariant every i in 0..done { warns_of(found, sorted[i].0, person_id) }

    next = project.after_close()
    if next.lead_id == person_id {
      found.needing_lead.push(project.name)
    } else if project.lead_id == person_id or project.member_ids.has(person_id) {
      found.leaving.push(project.name)
      if has_color { found.leaving_at_close.push(project.name) }
    } else if next.member_ids.has(person_id) {
      found.leaving.push(project.name)
    }
  }

  found
}

// For someone who has left. They're signed out and can't sign in, and stop being a member of any
// project. Their other rows stay. `shown` is what the director was told that this would do.
export mutation disable(
  staff: Staff,
  edit db: State,
  edit tx: Tx,
  id: Text,
  shown: Seen<Departure>,
) {
  claim if fails { identical(db, old db) }
  claim identical(db.results, old db.results)
  claim every project_id: Text {
    keeps_others(db.projects.row(project_id), (old db).projects.row(project_id), id)
  }

  claim if succeeds {
    every project_id: Text { has_left(db, old db, project_id, id) }
  }

  // No project changes unless the director was shown that they'd leave it.
  claim every project_id: Text {
    if (old db).projects.row(project_id) is some(was) and db.projects.row(project_id) != was {
      shown.value.leaving.has(was.name)
    }
  }

  // Nor is one left with a disabled lead unless they were shown that.
  claim if succeeds {
    every project_id: Text {
      if db.projects.row(project_id) is some(now) and now.after_close().lead_id == id {
        shown.value.needing_lead.has(now.name)
      }
    }
  }

  // This comes first because it's what checks the director's rank, and one who may not disable them
  // should be told so, and not asked again. If the next line refuses, the whole change is undone.
  members.disable(edit tx, id, members.as_staff(staff), database)
  shown.check_unchanged(departure(staff, db, id))
  people.demote_invitees(staff, edit db, edit tx, id)
  remove_member(edit db, id)
}

export mutation enable(staff: Staff, edit db: State, edit tx: Tx, id: Text) {
  claim identical(db, old db)

  members.enable(edit tx, id, members.as_staff(staff), database)
}

// Takes someone off every project that they'd be a member of after the close.
fn remove_member(edit db: State, person_id: Str) {
  claim every id: Text {
    db.projects.row(id)
      == (old db).projects.row(id).map(it => without_member(it, person_id, (old db).has_color(id)))
  }

  rows = db.projects.all().to_list()
  for done, (id, project) in rows {
    invariant every i in 0..done {
      db.projects.row(rows[i].0)
        == without_member(rows[i].1, person_id, (old db).has_color(rows[i].0))
    }

    invariant every key: Text {
      was = (old db).projects.row(key)
      db.projects.row(key) == was
        or db.projects.row(key)
          == was.map(it => without_member(it, person_id, (old db).has_color(key)))
    }

    changed = without_member(project, person_id, db.has_color(id))
    if changed != project { db.projects.put(id, changed) }
  }
}

fn without_member(project: Project, person_id: Str, has_color: Bool) -> Project {
  claim keeps_others(result, project, person_id)

  next = project.after_close()
  if not next.member_ids.has(person_id) { return project }
  team = Team { lead_id: next.lead_id, member_ids: next.member_ids.filter(it => it != person_id) }

  // This mustn't hurry a change that's already waiting.
  waiting_changes.with_team(project, team, has_color or project.next_team is not none)
}

// The rest is for the claims above.

// Whether the director is told of this project, if the person is to be its member or its lead.
spec fn warns_of(told: Departure, project: Project, person_id: Str) -> Bool {
  next = project.after_close()
  (told.leaving.has(project.name) or not next.member_ids.has(person_id))
    and (told.needing_lead.has(project.name) or next.lead_id != person_id)
}

// Whether nothing about a project has changed, now or from the close, but one person's ceasing to
// be a member.
spec fn keeps_others(after: Project?, before: Project?, person_id: Str) -> Bool {
  (some(now), some(was)) = (after, before) else return after is none and before is none
  (next, planned) = (now.after_close(), was.after_close())
  (now.name, now.goal, now.is_archived, now.is_archiving)
      == (was.name, was.goal, was.is_archived, was.is_archiving)
    and now.lead_id == was.lead_id
    and next.lead_id == planned.lead_id
    and (was.member_ids.has(person_id) or not now.member_ids.has(person_id))
    and every other: Text {
      other == person_id
        or (now.member_ids.has(other) == was.member_ids.has(other)
          and next.member_ids.has(other) == planned.member_ids.has(other))
    }
}

// Whether they're no member from the close, or already if the project had nothing to wait for.
spec fn has_left(db: State, before: State, id: Str, person_id: Str) -> Bool {
  now = db.projects.row(id) else return true
  may_wait = before.has_color(id) or before.projects.row(id)?.next_team is not none
  not now.after_close().member_ids.has(person_id)
    and (may_wait or not now.member_ids.has(person_id))
}
