// The server's routes.
import server/backend
import server/http
import ./account
import ./account_mail
import ./board
import ./check_in
import ./closing
import ./disabling
import ./follow_ups
import ./people
import ./projects
import ./reminders
import ./reset
import ./state { database }
import ./waiting_changes

pub fn config() -> http.Config {
  http.Config {
    logged_params: ["id"],  // The log shows each mutation's id, so it mustn't be a secret.
  }
}

// A file's add_routes serves its queries and mutations.
pub fn add(edit router: backend.Router) {
  account.add_routes(edit router)
  board.add_routes(edit router)
  check_in.add_routes(edit router)
  closing.add_routes(edit router)
  disabling.add_routes(edit router)
  follow_ups.add_routes(edit router)
  people.add_routes(edit router)
  projects.add_routes(edit router)
  reminders.add_routes(edit router)
  reset.add_routes(edit router)
  waiting_changes.add_routes(edit router)
  backend.add_sign_out(edit router, database)
  router.background(() => account_mail.send_codes(database))
  router.background(() => account_mail.send_links(database))
  router.background(() => reminders.mail_queued())
}

// Says who sent each request.
pub fn identify(request: backend.Credentials) -> backend.Identity {
  backend.identify(request, database.members())
}
