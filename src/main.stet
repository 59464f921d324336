// Starts the server, which embeds the built page. Its settings are HOST, PORT, HOSTS, DATA,
// STET_BEHIND_PROXY, ADMIN_EMAIL, ADMIN_PASSWORD and those in mail_settings.stet.

import cores
import settings
import system
import server/backend
import server/built_page
import server/compression
import server/config
import server/earlier_pages
import server/http
import server/members
import server/private_rows
import server/saved_state
import ./check_in
import ./closing
import ./disabling
import ./people
import ./reminders
import ./routes
import ./secrecy  // so that a release proves it
import ./state { database }

// Only two things can open what's sealed: a lead's look at their own declaration, and the close.
claim never uses private_rows.read_as except [state.State.own_declaration, state.State.close_week]
claim never uses state.State.close_week except [closing.close]
claim never uses state.State.own_declaration except [check_in.mine, check_in.declare]

// Only a member's own check-in and the reminders can tell who has replied.
claim never uses state.State.has_replied except [
  check_in.mine,
  reminders.Reminding.save,
  reminders.mail_queued,
]

// A color is only saved by these two mutations, so their claims cover every one.
claim never uses state.State.put_reply except [check_in.reply]
claim never uses state.State.put_declaration except [check_in.declare]

// New code can't give a role, demote or disable without the steps that keep invitees' roles right.
claim never uses members.set_role except [people.give_role, people.demote_invitees]
claim never uses members.disable except [disabling.disable]

fn main() {
  system.private_file_modes()  // so that this machine's other users can't read what it saves
  host = settings.host("HOST") else "127.0.0.1"
  port = settings.port("PORT") else 8080
  routes.config().validate(host)  // so that a bad setting stops it before it upgrades the data
  var page = built_page.load()
  with saved_state.Store = database.open(state.store_options) {
    // After a deploy, a returning visitor then downloads only what has changed in the scripts.
    earlier_pages.remember(edit page, database.upload_folder().path)
    people.add_first_admin()

    // Up to four cores serve requests. They share what's provided above, and each has its own
    // copy of anything that's created inside this call (stet doc SERVICE.cores).
    cores.each(config.core_count(port), _ => {
      http.serve(
        host,
        port,
        routes.config(),
        routes.identify,
        backend.error_response,
        store: database.upkeep(),
        router => {
          routes.add(edit router)

          router.public_page("GET /*", page)
          router.health("/healthz", () => true)
        },
        order: compression.Gzipped(),
      )
    })
  }
}
