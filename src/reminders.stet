// A director can have a reminder mailed to those who haven't checked in, without learning who they
// are.
import calls
import json { Json }
import smtp
import server/backend { After, Staff, Tx }
import server/jobs
import server/mail
import ../share/weeks { Week }
import ./account_mail
import ./mail_settings { Mailer }
import ./state { database, State }

data Reminder { person_id: Text, week: Week }
Reminder is Json { is_saved = true }

data Reminders {}

Reminders is jobs.Queue {
  name = "reminders"
  Value = Reminder
}

// Checking the mail settings needs a port, so the transaction is in Reminding's `save`.
export mutation send(_: Staff, week: Week) -> After<Reminding, ()> {
  account_mail.check_can_send()
  After(Reminding { week })
}

data Reminding { week: Week }

Reminding is backend.Change {
  fn save(self, _: Staff, edit db: State, edit tx: Tx) {
    if @week != db.open_week { fail calls.invalid("That week isn't open.") }
    if db.reminded_at is some(last) and tx.now < last + 1h {
      fail calls.invalid("A reminder went out less than an hour ago.")
    }

    db.reminded_at = tx.now
    for person_id in stragglers(db) {
      Reminders {}.add(edit tx, "everyone", Reminder { person_id, week: @week })
    }
  }
}

fn stragglers(db: State) -> Set<Text> {
  var found = Set<Text>()
  for (id, project) in db.projects.all().to_list() {
    if project.is_archived { continue }
    if not db.is_declared(id) { found.add(project.lead_id) }
    for member_id in project.member_ids {
      if not db.has_replied(id, member_id) { found.add(member_id) }
    }
  }

  found
}

// Mails the reminders until the server stops.
pub fn mail_queued() {
  (mailer, site_url) = account_mail.read_settings() catch _ { return }
  Reminders {}.run_calls(database, :one_peer, job => mail_one(mailer, site_url, job))
}

fn mail_one(mailer: Mailer, site_url: Href, job: jobs.Job<Reminder>) {
  person = database.members().get(job.value.person_id) else return
  if person.disabled or job.value.week != database.state().open_week { return }
  address = smtp.Address.parse_international(person.name) else return

  link: Href = "{site_url}/check-in"
  message = smtp.Mail {
    sender: smtp.Mailbox { name: "Green on the Outside", address: mailer.sender },
    to: [smtp.Mailbox { name: "", address }],
    subject: "How is it really going?",
    text: "We still need your color for the week of {weeks.monday_of(job.value.week)}.\n\n{link}\n",
  }

  with mail.Transport = mailer.relay {
    jobs.require_sent(mail.try_send(job.idempotency_key, message))
  }
}
