// Scenes in which an admin is disabled or demoted before their invitees have accepted.
import server/scenarios { Checkpoint, TestClient, anonymous, checkpoint, kill, start }
import ./account { mailed_code, signed_in }
import ./board
import ./disabling { Firm, names_on }
import ./main { play }
import ./people { invited }
import ./reset
import ./roles { Role }

with scenarios

fn invite(staff: TestClient, name: Str, role: Role) -> Text {
  staff.send(Server.people.invite(name, "{name.lower_ascii()}@example.com", role))
}

fn accept(name: Str, since: Checkpoint) -> TestClient {
  anonymous().send(Server.reset.set_password(mailed_code(name, since), "a-password"))
  signed_in(name)
}

// Returns what People shows of each of them.
fn listed(ids: [Text]) -> List<Text> {
  everyone = signed_in("admin").send(Server.people.list())
  ids.map(id => {
    person = everyone.first_where(it => it.id == id) else panic("not listed")
    if person.is_invited { "invited {person.role.name}" } else { Text(person.role.name) }
  })
}

test "a disabled admin's invitees become members, and stay so when that admin is enabled" {
  play(() => {
    _ = Firm()
    (admin, (max, max_id), since) = (signed_in("admin"), invited("Max", :admin), checkpoint())
    ids = [
      invite(max, "Gus", :admin),
      invite(max, "Hal", :director),
      invite(max, "Ivy", :director),
      invite(admin, "Jo", :director),
    ]
    _ = accept("Ivy", since)

    kill()
    start([])
    for is_disabled in [true, false] {
      admin.send(Server.people.set_disabled(max_id, is_disabled))
      expect listed(ids) == ["invited member", "invited member", "director", "invited director"]
    }

    gus = accept("Gus", since)
    expect gus.send(Server.board.standings()).is_empty()
    expect gus.send(Server.people.list()) fails e and e.kind is :forbidden
  })
}

test "a demoted admin's invitees are those whose role they set last, and keep their projects" {
  play(() => {
    Firm { acme, beacon, .. } = Firm()
    (admin, (max, max_id)) = (signed_in("admin"), invited("Max", :admin))
    gus_id = invite(acme.dana, "Gus", :member)
    acme.set_team(beacon, acme.lena_id, [gus_id])
    max.send(Server.people.set_role(gus_id, :director))
    hal_id = invite(max, "Hal", :director)
    admin.send(Server.people.set_role(hal_id, :admin))

    for role in [Role.director, :admin] {
      admin.send(Server.people.set_role(max_id, role))
      expect listed([gus_id, hal_id]) == ["invited member", "invited admin"]
    }

    expect names_on(acme, beacon) == "Lena: Gus"
  })
}
