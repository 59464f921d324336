// The directors' list of accounts. For anyone else the query is refused, and they get the error
// page.
import calls { Seen }
import icons { Icon }
import locale
import extra/data_table
import widgets/dialog
import widgets/menus
import widgets/toasts
import ../../src/account
import ../../src/disabling { Departure }
import ../../src/people { Person }
import ../../src/roles { Role }
import ./layout { Field, Shell }

view PeopleScreen() at "/people" in Shell {
  live everyone = await Server.people.list()
  live is_admin = await Server.account.is_admin()
  live columns = [
    data_table.column("name", "Name"),
    data_table.column("email", "Email"),
    data_table.column("role", "Role"),
    data_table.actions_column("Actions"),
  ]
  live table = data_table.table(@everyone, person => person.id, @columns, default_sort: "name")
  var is_inviting = false

  <title>"People"</title>
  <main class="flow">
    <header>
      <hgroup>
        <h1>"People"</h1>
        <p>
          "Members see the projects that they're on. Directors see them all, and close each week."
        </p>
      </hgroup>
      <button class="primary" on.click={@is_inviting = true}>"Invite someone"</button>
    </header>
    <data_table.DataTable table={@table} label="People">
      view cell(person, field) {
        match field {
          "name" => <PersonName person={person}/>
          "actions" => if person.may_change { <PersonMenu person={person} is_admin={@is_admin}/> }
          else => "{@table.cell_text(person, field)}"
        }
      }
    </data_table.DataTable>
    if @is_inviting {
      <InviteDialog is_admin={@is_admin} on.close={@is_inviting = false}/>
    }
  </main>
}

view PersonName(person: Person) {
  "{person.name} "
  if person.is_invited { <span class="badge">"Invited"</span> }
  if person.is_disabled { <span class="badge">"Disabled"</span> }
}

view PersonMenu(person: Person, is_admin: Bool) {
  action disable() {
    skip if running

    question = "Disable {person.name}?"
    var preface = ""
    loop {
      departure = await Server.disabling.departure(person.id)
      detail = "{preface}{consequences(departure)}"
      is_confirmed =
        await dialog.confirm(question, detail: detail, accept: "Disable", is_destructive: true)
      if not is_confirmed { return }

      // allow(unchecked-edit): no refresh changes `departure`, which is just what the dialog said.
      await Server.disabling.disable(person.id, Seen.of(departure)) catch e {
        if e.code != "changed_elsewhere" { fail e }
        preface =
          "Their projects have changed since you were asked, so they haven't been disabled yet. "
        continue
      }

      return
    }
  }

  <menus.Menu class="ghost icon small" aria-label="Change {person.email}">
    view label() { <Icon name={icons.ellipsis}/> }
    for role in Role.all.filter(it => is_admin and it != person.role) key role {
      <menus.MenuItem on.click={Server.people.set_role(person.id, role)}>
        "Make {role.name}"
      </menus.MenuItem>
    }
    if person.is_disabled {
      <menus.MenuItem on.click={Server.disabling.enable(person.id)}>"Enable"</menus.MenuItem>
    } else {
      <menus.MenuItem on.click={disable()}>"Disable"</menus.MenuItem>
    }
    if person.is_invited {
      <menus.MenuItem on.click={Server.people.withdraw(person.id)}>
        "Withdraw invitation"
      </menus.MenuItem>
    }
  </menus.Menu>
}

fn consequences(departure: Departure) -> Text {
  Departure { leaving, leaving_at_close, needing_lead } = departure
  if leaving.is_empty() and needing_lead.is_empty() { return "They're on no project." }

  var text =
    "They'll leave {if leaving.is_empty() { "no project" } else { locale.list(leaving) }}. "
  if not leaving_at_close.is_empty() {
    text += "A color is already in for {locale.list(leaving_at_close)}, so they'll stay there until this week is closed. "
  }

  led = if needing_lead.is_empty() { "No project" } else { locale.list(needing_lead) }
  "{text}{led} will need a new lead."
}

// This stays open after each invitation, since a director usually has a whole team to add.
view InviteDialog(is_admin: Bool, on.close) {
  <dialog.Dialog aria-label="New invitation" on.close={on.close()}>
    <form
      on.submit={
        _ = await Server.people.invite(form)
        form.reset()
        toasts.show("The invitation is on its way.", kind: :success)
      }
    >
      <h2>"New invitation"</h2>
      <Field label="Their name" name="name" required autocomplete="off"/>
      <Field label="Their email" name="email" type="email" required autocomplete="off"/>
      <label>
        "Their role"
        <select name="role">
          for role in Role.all.filter(it => is_admin or it is :member) key role {
            <option value={role}>{role.name}</option>
          }
        </select>
      </label>
      if is_admin {
        <p class="muted">"An admin can demote or disable any other admin, including you."</p>
      }
      <footer>
        <button type="button" on.click={on.close()}>"Done"</button>
        <button class="primary">"Invite"</button>
      </footer>
    </form>
  </dialog.Dialog>
}
