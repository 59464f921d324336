// Scenes in which an admin is disabled or demoted before their invitees have accepted.
import random
import sim
import server/scenarios { Checkpoint, TestClient, checkpoint, kill, start }
import ./account { mailed_code, signed_in }
import ./board
import ./disabling
import ./main { play, send_shuffled }
import ./office { Office }
import ./people { accept_invitation, ask_and_disable, invited, on_no_project, send_invitation }
import ./roles { Role }

with scenarios

// Returns what People shows of each of them.
fn listed(ids: [Text]) -> List<Text> {
  everyone = signed_in("admin").send(Server.people.list())
  ids.map(id => {
    person = everyone.first_where(it => it.id == id) else panic("not listed")
    if person.is_invited { "invited {person.role.name}" } else { Text(person.role.name) }
  })
}

test "a disabled admin's invitees become members, and stay so when that admin is enabled" {
  play(() => {
    _ = Office.with_projects()
    (admin, (max, max_id), since) = (signed_in("admin"), invited("Max", :admin), checkpoint())
    ids = [
      send_invitation(max, "Gus", :admin),
      send_invitation(max, "Hal", :director),
      send_invitation(max, "Ivy", :director),
      send_invitation(admin, "Jo", :director),
    ]
    _ = accept_invitation("Ivy", since)

    kill()
    start([])
    demoted: List<Text> = ["invited member", "invited member", "director", "invited director"]
    ask_and_disable(admin, max_id)
    expect listed(ids) == demoted
    admin.send(Server.disabling.enable(max_id))
    expect listed(ids) == demoted

    gus = accept_invitation("Gus", since)
    expect gus.send(Server.board.standings()).is_empty()
    expect gus.send(Server.people.list()) fails e and e.kind is :forbidden
  })
}

test "a demoted admin's invitees are those whose role they set last, and keep their projects" {
  play(() => {
    (acme, _, beacon) = Office.with_projects()
    (admin, (max, max_id)) = (signed_in("admin"), invited("Max", :admin))
    gus_id = send_invitation(acme.dana, "Gus")
    acme.set_team(beacon, acme.lena_id, [gus_id])
    max.send(Server.people.set_role(gus_id, :director))
    hal_id = send_invitation(max, "Hal", :director)
    admin.send(Server.people.set_role(hal_id, :admin))

    for role in [Role.director, :admin] {
      admin.send(Server.people.set_role(max_id, role))
      expect listed([gus_id, hal_id]) == ["invited member", "invited admin"]
    }

    expect acme.names_on(beacon) == "Lena: Gus"
  })
}

test "whichever comes first, no role that a leaving admin gives an invitee outlasts them" (
  seed: sim.Seed,
) {
  is_disabled = each(false, true)
  play(() => {
    (admin, (max, max_id)) = (signed_in("admin"), invited("Max", :admin))
    gus_id = send_invitation(admin, "Gus")
    racing = [
      if is_disabled {
        admin.new_call(Server.disabling.disable(max_id, on_no_project()))
      } else {
        admin.new_call(Server.people.set_role(max_id, :director))
      },
      max.new_call(Server.people.set_role(gus_id, :admin)),
      max.new_call(Server.people.invite("Hal", "hal@example.com", :admin)),
    ]

    statuses = send_shuffled(racing, seed)
    expect statuses[0] == 200
    expect statuses.all(it => it is 200 | 401 | 403)
    expect admin.send(Server.people.list()).all(it => not it.is_invited or it.role == :member)
  })
}

// A plain model of an account. `set_by` is who last set its role.
data Account {
  id: Text,
  role: Role,
  set_by: Text = "",
  is_disabled: Bool = false,
  link_since: Checkpoint? = none,
  client: TestClient? = none,  // An invitee has none.
}

// `by` is an admin. It does something to the account of `name`, unless that would be refused.
fn take_step(edit accounts: Map<Text, Account>, by: Str, name: Str, edit rng: random.Rng) {
  (admin, role) = (copy (accounts.get(by)?.client else never), Role.all[min(rng.below(4), 2)])
  account = copy (accounts.get(name) else Account { id: "", role: :member })
  is_invited = account.client is none
  match if accounts.has(name) { rng.below(8) } else { 0 } {
    0 if is_invited and not account.is_disabled => {
      since = checkpoint()
      accounts[name] = Account {
        id: send_invitation(admin, name, role),
        role,
        set_by: by,
        link_since: since,
      }

      _ = mailed_code(name, since)
    }
    1 if account.link_since is some(since) => accounts[name] = Account {
      ..account,
      link_since: none,
      client: accept_invitation(name, since),
    }
    2 if is_invited => {
      admin.send(Server.people.withdraw(account.id))
      accounts.swap_remove(name)
    }
    3..=4 => {
      admin.send(Server.people.set_role(account.id, role))
      accounts[name] = Account { ..account, role, set_by: by }
    }
    5 => {
      admin.send(Server.disabling.disable(account.id, on_no_project()))
      accounts[name] = Account { ..account, is_disabled: true, link_since: none }
    }
    else => {
      admin.send(Server.disabling.enable(account.id))
      client = if is_invited { none } else { some(signed_in(name)) }
      accounts[name] = Account { ..account, is_disabled: false, client }
    }
  }
}

fn working_admins(accounts: Map<Text, Account>) -> List<Text> {
  accounts.keys().filter(name => {
    accounts.get(name) is some(it)
      and it.role == :admin
      and not it.is_disabled
      and it.client is not none
  })
}

test "an invitee has the role that was last set, until whoever set it stops being an admin" (
  seed: sim.Seed,
) {
  set_time_limit(2m)
  play(() => {
    var accounts = Map<Text, Account>(), rng = random.new(seed)
    names: [Str] = ["Max", "Nia", "Oz", "Gus", "Hal", "Ivy"]
    for name in names[..3] {
      (client, id) = invited(name, :admin)
      accounts[name] = Account { id, role: :admin, client }
    }

    for _ in 0..30 {
      admins = working_admins(accounts)
      (by, name) = (admins[rng.below(admins.size)], names[rng.below(names.size)])
      if by != name { take_step(edit accounts, by, name, edit rng) }
      if rng.below(15) == 0 {
        kill()
        start([])
      }

      remaining = working_admins(accounts)
      for _, edit it in accounts {
        if it.client is none and not remaining.has(it.set_by) { it.role = :member }
      }

      expect listed(accounts.values().map(it => it.id)) == accounts.values()
        .map(it => "{if it.client is none { "invited " } else { "" }}{it.role.name}")
    }
  })
}
