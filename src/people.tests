import calls { Seen }
import test_tabs { css, open_tab }
import server/scenarios { Checkpoint, TestClient, anonymous, checkpoint }
import ./account { mailed_code, signed_in }
import ./disabling { Departure }
import ./main { play }
import ./people
import ./projects
import ./reset
import ./roles { Role }
import ./setups { Setup }

// Returns the id of the invitee's account.
pub fn send_invitation(staff: TestClient, name: Str, role: Role = :member) -> Text {
  staff.send(Server.people.invite(name, "{name.lower_ascii()}@example.com", role))
}

// Uses the link that was mailed after `since`, and signs them in.
pub fn accept_invitation(name: Str, since: Checkpoint) -> TestClient {
  anonymous().send(Server.reset.set_password(mailed_code(name, since), "a-password"))
  signed_in(name)
}

// Returns someone who has accepted the admin's invitation, and their account's id.
pub fn invited(name: Str, role: Role = :member) -> (TestClient, Text) {
  (admin, since) = (signed_in("admin"), checkpoint())
  id = send_invitation(admin, name, role)
  (accept_invitation(name, since), id)
}

// This first reads what disabling them would do, as the page does.
pub fn ask_and_disable(staff: TestClient, id: Str) {
  shown = staff.send(Server.disabling.departure(id))
  staff.send(Server.disabling.disable(id, Seen.of(shown)))
}

pub fn on_no_project() -> Seen<Departure> { Seen.of(Departure {}) }

pub fn id_of(staff: TestClient, name: Str) -> Text {
  everyone = staff.send(Server.people.list())
  copy (everyone.first_where(it => it.email == "{name.lower_ascii()}@example.com")
    else panic("not listed")).id
}

test "an admin invites someone as a director, demotes them, and disables them"
    with scenarios, test_tabs {
  play(() => {
    (office, since) = (signed_in("admin").open_tab("/account"), checkpoint())
    office.click("People")
    office.click("Invite someone")
    office.type("Their name", "ann")
    office.type("Their email", "ann@example.com")
    office.type("Their role", "director")
    office.click("Invite")
    office.click("Done")

    ann = accept_invitation("ann", since)
    expect ann.send(Server.people.list()).size == 2
    office.click("Change ann@example.com")
    office.click("Make member")
    expect ann.send(Server.people.list()) fails e and e.kind is :forbidden
    office.click("Change ann@example.com")
    office.click("Disable")
    office.click(css("dialog button", text: "Disable"))
    expect ann.send(Server.people.list()) fails e and e.kind is :signed_out
  })
}

test "a director can't give a role, or change their equals or an admin" with scenarios {
  play(() => {
    ((ann, _), _) = (invited("ann", :director), invited("bo", :director))
    inviting = Server.people.invite("cy", "cy@example.com", :director)
    expect ann.send(inviting) fails e and e.kind is :forbidden
    for person in ann.send(Server.people.list()) {
      expect ann.send(Server.disabling.disable(person.id, on_no_project())) fails e
        and e.kind is :forbidden
    }
  })
}

test "an admin can disable another, even the first, but not themselves" with scenarios {
  play(() => {
    ((ann, ann_id), first) = (invited("ann", :admin), signed_in("admin"))
    ann.send(Server.disabling.disable(id_of(ann, "admin"), on_no_project()))
    expect first.send(Server.people.list()) fails e and e.kind is :signed_out
    expect ann.send(Server.disabling.disable(ann_id, on_no_project())) fails e
      and e.kind is :forbidden
  })
}

test "only an admin gives out roles" with scenarios {
  play(() => {
    (admin, (ann, _), (bo, bo_id)) = (signed_in("admin"), invited("ann", :director), invited("bo"))
    expect [admin, ann, bo].map(it => it.send(Server.account.is_admin())) == [true, false, false]
    for role in Role.all {
      for person in [ann, bo] {
        expect person.send(Server.people.set_role(bo_id, role)) fails e and e.kind is :forbidden
      }
    }

    expect not bo.send(Server.account.is_director())
    admin.send(Server.people.set_role(bo_id, :director))
    expect signed_in("bo").send(Server.account.is_director())
  })
}

// access.tests can't try this, since the project that it adds has its leaver as a member.
test "a director who has been disabled can't add a project" with scenarios {
  play(() => {
    (admin, (ann, ann_id)) = (signed_in("admin"), invited("ann", :director))
    adding = Server.projects.add(Setup { name: "Atlas", lead_id: id_of(admin, "admin") })
    admin.send(Server.disabling.disable(ann_id, on_no_project()))
    expect ann.send(adding) fails e and e.kind is :signed_out
    _ = admin.send(adding)
  })
}
