import server/scenarios { TestClient, anonymous, checkpoint, kill, start, wait }
import ./account { joined }
import ./main { play }
import ./office { Office, first_week }
import ./reminders

with scenarios

fn only_question(person: TestClient) -> Question {
  [only] = person.send(Server.check_in.mine()).questions else panic("they should have one project")
  only
}

test "a member who replies twice is counted once, and a restart loses nothing" {
  play(() => {
    acme = Office()
    atlas = acme.add_project("Atlas")
    acme.reply(atlas, [:red, :green])
    acme.reply(atlas, [:amber])
    kill()
    start([])
    expect only_question(acme.lena).reply_count == 2
    expect acme.members.map(it => only_question(it).is_answered) == [true, true, false, false]
  })
}

test "only a member replies, and only the lead declares" {
  play(() => {
    (acme, stranger) = (Office(), joined("mal"))
    atlas = acme.add_project("Atlas")
    replying = Server.check_in.reply(atlas, first_week, :red)
    for person in [acme.lena, acme.dana] {
      expect person.send(replying) fails e and e.message == "Only the project's members can reply."
    }

    change = Edit.of(none, some(DeclarationForm { color: :red }))
    declaring = Server.check_in.declare(atlas, first_week, change)
    for person in [acme.members[0], acme.dana] {
      expect person.send(declaring) fails e
        and e.message == "Only the project's lead can declare its color."
    }

    expect stranger.send(replying) fails e and e.kind is :not_found
    expect stranger.send(declaring) fails e and e.kind is :not_found
    expect anonymous().send(replying) fails e and e.kind is :signed_out
    expect stranger.send(Server.check_in.mine()).questions.is_empty()
    expect acme.dana.send(Server.check_in.mine()).questions.is_empty()
  })
}

test "nobody replies for a week that isn't open yet" {
  play(() => {
    acme = Office()
    early = Server.check_in.reply(acme.add_project("Atlas"), first_week + 1, :red)
    expect acme.members[0].send(early) fails e and e.message == "That week isn't open yet."
  })
}

// The page can't send these, since they don't fit the type.
const bad_worries: [Str] = [
  `["staffing","scope","schedule"]`,
  `["staffing","staffing"]`,
  `["staffing","budget"]`,
  `"staffing"`,
]

// Sends an amber reply with any JSON for its worries, and returns the status.
pub fn post_worries(member: TestClient, project_id: Str, worries: Str) -> Int {
  body = "\{\"project_id\":\"{project_id}\",\"week\":{first_week},\"color\":\"amber\",\"worries\":{worries}}"
  member.post("/_calls/check_in/reply", body).status()
}

test "a reply with three worries, one twice or an unknown one is refused whole" {
  play(() => {
    acme = Office()
    (atlas, ann) = (acme.add_project("Atlas"), acme.members[0])
    for worries in bad_worries { expect post_worries(ann, atlas, worries) == 400 }
    expect not only_question(ann).is_answered
    expect post_worries(ann, atlas, `["staffing","scope"]`) == 200
    expect only_question(ann).is_answered
  })
}

test "a lead sees their declaration, and a screen that's behind can't overwrite it" {
  play(() => {
    acme = Office()
    atlas = acme.add_project("Atlas")
    acme.declare(atlas, :amber, "The vendor is late.")
    expect acme.declare(atlas, :green) fails e and e.code == "changed_elsewhere"
    expect only_question(acme.lena).declaration
      == DeclarationForm { color: :amber, note: "The vendor is late." }
    expect only_question(acme.members[0]).declaration is none
  })
}

test "no color, worry or note reaches the log or the mail, even if it's refused" {
  play(() => {
    acme = Office()
    (atlas, since) = (acme.add_project("Atlas"), checkpoint())
    acme.declare(atlas, :amber, "The vendor is late.")
    replying = Server.check_in.reply(atlas, first_week, :amber, [:staffing])
    for member in acme.members[..2] { member.send(replying) }
    for worries in bad_worries { expect post_worries(acme.members[2], atlas, worries) == 400 }
    acme.dana.send(Server.reminders.send(first_week))
    wait(1m)
    acme.close()
    expect acme.members[2].send(replying) fails e and e.kind is :invalid
    wait(1m)

    expect since.was_logged("check_in/reply") and since.outgoing_calls("MAIL").size == 2
    for secret in ["amber", "vendor", "staffing", "Staffing", "budget"] {
      expect since.places_reached(secret).is_empty()
    }
  })
}
