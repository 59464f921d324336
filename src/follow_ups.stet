// How directors say what will be done about a worry or the gap.
import calls
import server/backend { Staff, Tx, User }
import ../share/subjects { Subject }
import ../share/weeks { Week }
import ./access
import ./account
import ./board
import ./roles { Role }
import ./state { FollowUp, FollowUpText, State }

pub type Status =
  | open(good_weeks: Int)
  | cleared(week: Week)
  | dropped(director_name: Text, reason: Text)

// A follow-up as the page shows it.
pub data Listed {
  key id: Text,
  subject: Subject,
  text: Text,
  opener_name: Text,
  opened_at: Moment,
  status: Status,
}

// Puts the newest first.
pub fn listed(db: State, rows: [((Text, Text), FollowUp)]) -> List<Listed> {
  rows.reversed().map((((_, id), saved)) => Listed {
    id,
    subject: saved.subject,
    text: saved.text,
    opener_name: account.name_of(db, saved.opener_id),
    opened_at: saved.opened_at,
    status: match saved.progress {
      :open(good_weeks) => :open(good_weeks)
      :cleared(week) => :cleared(week)
      :dropped(director_id, reason) => :dropped(account.name_of(db, director_id), reason)
    },
  })
}

export mutation open(
  staff: Staff,
  edit db: State,
  edit tx: Tx,
  project_id: Text,
  subject: Subject,
  text: FollowUpText,
) -> Text {
  spec is_active = (old db).projects.row(project_id)?.is_archived == false
  spec is_current = subject.defined_weeks(board.closed_weeks(old db, project_id)) > 0
  spec is_taken = any id: Text {
    (old db).follow_ups.row((project_id, id)) is some(it)
      and it.subject == subject
      and it.progress is :open(_)
  }

  claim if staff.role >= Role.director.rank() {
    succeeds == (is_active and is_current and not is_taken)
  }

  claim if succeeds {
    db.follow_ups.row((project_id, result)) is some(it)
      and it.subject == subject
      and it.text == text
  }

  project = access.visible_project(db, User.of_staff(staff), project_id)
  if project.is_archived { fail calls.invalid("That project has been archived.") }
  if not subject.is_current(board.closed_weeks(db, project_id)) {
    fail calls.invalid(match subject {
      :worry(_) => "That worry has no streak to follow up."
      :gap => "The project has no run, so there's no gap to follow up."
    })
  }

  if db.open_follow_ups(project_id).any(((_, other)) => other.subject == subject) {
    fail calls.invalid("That subject already has an open follow-up.")
  }

  id = tx.new_id()
  opened = FollowUp { subject, text, opener_id: tx.user_id, opened_at: tx.now, progress: :open(0) }
  db.follow_ups.insert((project_id, id), opened)
  id
}

export mutation drop(
  _: Staff,
  edit db: State,
  edit tx: Tx,
  project_id: Text,
  id: Text,
  reason: FollowUpText,
) {
  claim succeeds == ((old db).follow_ups.row((project_id, id))?.progress is some(:open(_)))
  claim if succeeds {
    db.follow_ups.row((project_id, id))?.progress == :dropped(tx.user_id, reason)
  }

  saved =
    db.follow_ups.get((project_id, id)) else fail calls.not_found("There's no such follow-up.")
  match saved.progress {
    :open(_) => db.follow_ups.put((project_id, id), FollowUp {
      ..saved,
      progress: :dropped(tx.user_id, reason),
    })
    :cleared(_) => fail calls.invalid("That follow-up has already been cleared.")
    :dropped(_, _) => fail calls.invalid("That follow-up has already been dropped.")
  }
}
