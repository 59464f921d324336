// A director can have a reminder mailed to those who haven't checked in, without learning who they
// are.
import calls
import json { Json }
import smtp
import server/backend { After, Staff, Tx }
import server/jobs
import server/mail
import ../share/weeks { Week }
import ./account_mail
import ./check_in
import ./mail_settings { Mailer }
import ./state { database, State }

data Reminder { person_id: Text, week: Week }
Reminder is Json { is_saved = true }

data Reminders {}

Reminders is jobs.Queue {
  name = "reminders"
  Value = Reminder
}

const job_owner = "everyone"

// Checking the mail settings needs a port, so the transaction is in Reminding's `save`.
export mutation send(_: Staff, week: Week) -> After<Reminding, ()> {
  account_mail.check_can_send()
  After(Reminding { week })
}

data Reminding { week: Week }

Reminding is backend.Change {
  fn save(self, _: Staff, edit db: State, edit tx: Tx) {
    if @week != db.open_week { fail calls.invalid("That week isn't open.") }
    if db.reminded_at is some(last) and tx.now < last + 1h {
      fail calls.invalid("A reminder went out less than an hour ago.")
    }

    db.reminded_at = tx.now
    Reminders {}.remove_for(edit tx, job_owner)  // Any that are still held up would be duplicates.
    for person_id in stragglers(db, _ => true) {
      Reminders {}.add(edit tx, job_owner, Reminder { person_id, week: @week })
    }
  }
}

// Returns the wanted people who have yet to give an active project a color.
fn stragglers(db: State, is_wanted: fn(Str) -> Bool) -> Set<Text> {
  var found = Set<Text>()
  for (id, project) in db.projects.all().to_list() {
    if project.is_archived { continue }
    for person_id in [project.lead_id] + project.member_ids {
      if is_wanted(person_id) and not check_in.has_answered(db, id, project, person_id) {
        found.add(person_id)
      }
    }
  }

  found
}

// A reminder may wait for days if the relay is down.
fn is_still_due(db: State, reminder: Reminder) -> Bool {
  reminder.week == db.open_week and not stragglers(db, id => id == reminder.person_id).is_empty()
}

// Mails the reminders until the server stops.
pub fn mail_queued() {
  (mailer, site_url) = account_mail.read_settings() catch _ { return }
  Reminders {}.run_calls(database, :one_peer, job => mail_one(mailer, site_url, job))
}

fn mail_one(mailer: Mailer, site_url: Href, job: jobs.Job<Reminder>) {
  person = database.members().get(job.value.person_id) else return
  if person.disabled or not is_still_due(database.state(), job.value) { return }
  address = smtp.Address.parse_international(person.name) else return

  link: Href = "{site_url}/check-in"
  message = smtp.Mail {
    sender: smtp.Mailbox { name: "Green on the Outside", address: mailer.sender },
    to: [smtp.Mailbox { name: "", address }],
    subject: "How is it really going?",
    text: "We still need your color for the week of {weeks.monday_of(job.value.week)}.\n\n{link}\n",
  }

  with mail.Transport = mailer.relay {
    jobs.require_sent(mail.try_send(job.idempotency_key, message))
  }
}
