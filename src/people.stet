// What directors and admins do to other people's accounts. Each can change those of a lower rank,
// and admins can also demote or disable each other. Nobody can change their own, so an admin is
// always left. Disabling is in disabling.stet.
//
// Nothing here sets a password or an address, since whoever can do that can sign in as anyone, and
// read what's private to them. People choose their own passwords, by a link that's mailed to them.
import calls
import fields
import server/backend { After, Staff, Tx }
import server/members
import server/password_reset
import ./account
import ./account { UserName }
import ./account_mail
import ./roles
import ./roles { Role }
import ./state { database, State }

// If the role went to whoever joined first, a stranger could take over a new server. If no admin
// can sign in, a new ADMIN_EMAIL adds another, who can then disable the old ones.
pub fn add_first_admin() {
  members.add_admin_from_env_with(
    "ADMIN_EMAIL",
    "ADMIN_PASSWORD",
    database,
    Role.admin.rank(),
    (draft, admin) => { draft.state.names.insert(admin.id, "Admin") },
  )
}

pub data Person {
  key id: Text,
  name: Text,
  email: Text,
  role: Role,
  is_invited: Bool,
  is_disabled: Bool,
  may_change: Bool,
}

pub Person is fields.Fields

export query list(staff: Staff) -> List<Person> {
  database.members().list().items.map(member => Person {
    id: member.id,
    name: account.name_of(database.state(), member.id),
    email: member.name,
    role: roles.with_rank(member.role),
    is_invited: member.invited,
    is_disabled: member.disabled,
    may_change: member.role < staff.role
      or (member.role == staff.role and staff.role >= Role.admin.rank() and member.id != staff.id),
  })
}

// Adds a member, mails them a link, and returns their id. Until they've used the link, inviting
// them again sends a new one.
// Checking the mail settings needs a port, which a transaction can't use. So this returns `After`,
// and Invitation's `save` is the transaction.
export mutation invite(
  _: Staff,
  name: UserName,
  email: Text,
  role: Role,
) -> After<Invitation, Text> {
  account_mail.check_can_send()
  After(Invitation { name, email, role })
}

data Invitation { name: UserName, email: Text, role: Role }

Invitation is backend.Change {
  fn save(self, staff: Staff, edit db: State, edit tx: Tx) -> Text {
    if @role is not :member { roles.check_at_least(staff.role, :admin) }
    member = password_reset.invite(edit tx, @email, members.as_staff(staff), database)
    give_role(staff, edit db, edit tx, member.id, @role)
    db.names.put(member.id, @name)
    member.id
  }
}

// Removes someone who hasn't accepted, which ends their link and frees their address.
export mutation withdraw(staff: Staff, edit db: State, edit tx: Tx, id: Text) {
  members.withdraw_invitation(edit tx, id, members.as_staff(staff), database)
  for project in db.projects.all().values() {
    next = project.after_close()
    if next.lead_id == id or next.member_ids.has(id) {
      fail calls.invalid("Take them off {project.name} first.")
    }

    if project.lead_id == id or project.member_ids.has(id) {
      fail calls.invalid("They're on {project.name} until the week is closed.")
    }
  }

  db.names.remove(id)
  db.role_setters.remove(id)
}

export mutation set_role(staff: Staff, edit db: State, edit tx: Tx, id: Text, role: Role) {
  roles.check_at_least(staff.role, :admin)
  give_role(staff, edit db, edit tx, id, role)
}

pub fn give_role(staff: Staff, edit db: State, edit tx: Tx, id: Str, role: Role) {
  members.set_role(edit tx, id, role.rank(), members.as_staff(staff), database)
  if role is not :admin { demote_invitees(staff, edit db, edit tx, id) }
  if role is not :member and is_invited(tx, id) {
    db.role_setters.put(id, staff.id)
  } else {
    db.role_setters.remove(id)
  }
}

// Makes a member of each invitee whose role this admin was the last to set. Otherwise the admin
// could get back in by a link that they'd sent to themselves.
pub fn demote_invitees(staff: Staff, edit db: State, edit tx: Tx, admin_id: Str) {
  // The claims on `disabling.disable` rest on these.
  claim if fails { identical(db, old db) }
  claim identical(db.projects, old db.projects) and identical(db.results, old db.results)
  claim every id: Text { db.has_color(id) == (old db).has_color(id) }

  ids = db.role_setters.all().to_list().filter(it => it.1 == admin_id).map(it => it.0)
  for id in ids {
    if is_invited(tx, id) {
      members.set_role(edit tx, id, Role.member.rank(), members.as_staff(staff), database)
    }
  }

  for id in ids { db.role_setters.remove(id) }
}

fn is_invited(tx: Tx, id: Str) -> Bool { tx.members.get(id)?.invited == true }
