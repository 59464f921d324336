// Scenes in which a director disables someone who has left.
import calls { Edit }
import server/members
import server/rules
import server/saved_state
import server/scenarios { TestClient, kill, main_host, start }
import ./board
import ./closing
import ./main { play }
import ./office { Office }
import ./people { invited }
import ./projects { Setup }
import ./state { database }

with scenarios

// Lena leads Atlas, whose members are Ann, Bo, Cy, Di and Ed, and Beacon, which has all but Di.
// Fay is on no project.
pub data Firm { acme: Office, atlas: Text, beacon: Text, ed: TestClient, ed_id: Text, fay_id: Text }

pub fn Firm.new() -> Firm {
  var acme = Office()
  ((ed, ed_id), (_, fay_id)) = (invited("Ed"), invited("Fay"))
  beacon = acme.dana.send(Server.projects.add(Setup {
    ..acme.setup("Beacon"),
    member_ids: acme.member_ids[..3] + [ed_id],
  }))

  acme.members.push(ed)
  acme.member_ids.push(ed_id)
  atlas = acme.add_project("Atlas")
  Firm { acme, atlas, beacon, ed, ed_id, fay_id }
}

// Returns the lead's name, and then the members'.
pub fn names_on(acme: Office, project_id: Str) -> Text {
  report = acme.dana.send(Server.board.report(project_id))
  "{report.lead_name}: {report.member_names.join(" ")}"
}

fn turnouts(acme: Office) -> List<Text> {
  open = acme.dana.send(Server.closing.progress())
  open.projects.map(it => "{it.name} {it.reply_count} of {it.team_size}").sorted()
}

fn set_goal(acme: Office, project_id: Str, goal: state.Goal) {
  was = acme.dana.send(Server.projects.settings(project_id)).setup
  saved = acme.dana.send(Server.projects.update(project_id, Edit.of(was, Setup { ..was, goal })))
  expect saved == Setup { ..was, goal }
}

// Earlier releases changed just the account.
fn disable_as_before(person_id: Str) {
  kill()
  main_host().run_function(() => {
    with saved_state.Store = database.open_in("data", state.store_options) {
      database.change(rules.no_caller(), (_, tx) => {
        members.disable(edit tx, person_id, members.allowed_by_app(), database)
      })

      database.close()
    }
  })

  start([])
}

test "someone who is disabled can't be put on a project, old or new, until they're enabled" {
  has_color = each(false, true)
  play(() => {
    Firm { acme, atlas, beacon, fay_id, .. } = Firm()
    if has_color {
      for id in [atlas, beacon] { acme.reply(id, [:red]) }
    }

    as_lead = Server.projects.add(Setup { name: "Cedar", lead_id: fay_id })
    as_member = Server.projects.add(Setup { ..acme.setup("Delta"), member_ids: [fay_id] })
    not_lead = "Fay is disabled, so can't be made the lead."
    not_member = "Fay is disabled, so can't be added as a member."

    acme.set_disabled(fay_id, true)
    expect acme.set_team(atlas, acme.lena_id, acme.member_ids + [fay_id]) fails e
      and e.message == not_member
    expect acme.set_team(beacon, fay_id, []) fails e and e.message == not_lead
    expect acme.dana.send(as_lead) fails e and e.message == not_lead
    expect acme.dana.send(as_member) fails e and e.message == not_member

    acme.set_disabled(fay_id, false)
    acme.set_team(atlas, acme.lena_id, acme.member_ids + [fay_id])
    acme.set_team(beacon, fay_id, [])
    (cedar, delta) = (acme.dana.send(as_lead), acme.dana.send(as_member))
    acme.close()
    expect [atlas, beacon, cedar, delta].map(id => names_on(acme, id))
      == ["Lena: Ann Bo Cy Di Ed Fay", "Fay: ", "Fay: ", "Lena: Fay"]
  })
}

test "a disabled lead's project can be saved, but once they're replaced they get no seat back" {
  has_color = each(false, true)
  play(() => {
    Firm { acme, atlas, beacon, fay_id, .. } = Firm()
    if has_color { acme.reply(atlas, [:red]) }
    acme.set_disabled(acme.lena_id, true)
    set_goal(acme, atlas, "Ship by June")
    expect acme.set_team(atlas, fay_id, [acme.lena_id]) fails e
      and e.message == "Lena is disabled, so can't be added as a member."

    acme.set_team(atlas, fay_id, acme.member_ids)
    expect acme.set_team(atlas, acme.lena_id, acme.member_ids) fails e
      and e.message == "Lena is disabled, so can't be made the lead."
    acme.close()
    expect names_on(acme, atlas) == "Fay: Ann Bo Cy Di Ed"
    expect names_on(acme, beacon) == "Lena: Ann Bo Cy Ed"
  })
}

test "someone whom an earlier release disabled stays until they're taken off, and can't come back" {
  play(() => {
    Firm { acme, atlas, beacon, ed_id, .. } = Firm()
    disable_as_before(ed_id)
    expect turnouts(acme) == ["Atlas 0 of 5", "Beacon 0 of 4"]
    set_goal(acme, atlas, "Ship by June")
    expect acme.set_team(atlas, ed_id, []) fails e
      and e.message == "Ed is disabled, so can't be made the lead."

    acme.set_team(atlas, acme.lena_id, acme.member_ids[..4])
    expect acme.set_team(atlas, acme.lena_id, acme.member_ids) fails e
      and e.message == "Ed is disabled, so can't be added as a member."
    acme.close()
    expect names_on(acme, atlas) == "Lena: Ann Bo Cy Di"
    expect names_on(acme, beacon) == "Lena: Ann Bo Cy Ed"
  })
}
