// Scenes in which a director disables someone who has left.
import calls { Seen }
import server/scenarios { day, kill, start }
import ./account { signed_in }
import ./board
import ./check_in
import ./closing
import ./earlier_releases { disable_as_before }
import ./main { play }
import ./office { Office, first_week, skip_to, start_of }
import ./people { on_no_project }
import ./projects
import ./setups { Setup }

with scenarios

fn results(acme: Office, project_id: Str) -> List<Text> {
  report = acme.dana.send(Server.board.report(project_id))
  List.filled_by(report.weeks.size, i => {
    (closed, names) = (report.weeks[i], report.asked[i].member_names.join(" "))
    "{closed.team?.label else "None"}, {closed.reply_count} of {closed.team_size}: {names}"
  })
}

fn turnouts(acme: Office) -> List<Text> {
  open = acme.dana.send(Server.closing.open_week())
  open.projects.map(it => "{it.name} {it.reply_count} of {it.team_size}").sorted()
}

test "a disabled member is off every project at once, even if that leaves fewer than four" {
  play(() => {
    (acme, atlas, _) = Office.with_projects()
    acme.disable("Ed")
    expect turnouts(acme) == ["Atlas 0 of 4", "Beacon 0 of 3"]

    kill()
    start([])
    questions = acme.members[0].send(Server.check_in.mine()).questions
    expect questions.map(it => "{it.name}: {it.member_names.join(" ")}")
      == ["Beacon: Ann Bo Cy", "Atlas: Ann Bo Cy Di"]
    acme.reply(atlas, [:amber, :amber, :amber, :amber])
    acme.close()
    expect results(acme, atlas) == ["Amber, 4 of 4: Ann Bo Cy Di"]
  })
}

test "a result from before someone was disabled still counts and names them" {
  play(() => {
    (acme, atlas, _) = Office.with_projects()
    acme.declare(atlas, :green)
    acme.tick(atlas, List.filled(5, [:staffing]), :red)
    skip_to(start_of(first_week) + day * 4)
    acme.close()
    acme.disable("Ed")
    expect results(acme, atlas) == ["Red, 5 of 5: Ann Bo Cy Di Ed"]
    expect acme.dana.send(Server.board.standings()).map(it => it.run) == [1, 0]
    expect acme.week() == first_week + 1 and turnouts(acme) == ["Atlas 0 of 4", "Beacon 0 of 3"]
  })
}

test "a disabled member leaves an archived project too, which stays archived" {
  play(() => {
    (acme, _, beacon) = Office.with_projects()
    acme.dana.send(Server.projects.set_archived(beacon, true))
    acme.disable("Ed")
    expect acme.dana.send(Server.board.report(beacon)).is_archived
    acme.dana.send(Server.projects.set_archived(beacon, false))
    expect acme.names_on(beacon) == "Lena: Ann Bo Cy"
  })
}

test "someone who is enabled again is on no project, until a director adds them" {
  play(() => {
    (acme, atlas, _) = Office.with_projects()
    acme.disable("Ed")
    acme.enable("Ed")
    expect signed_in("Ed").send(Server.board.standings()).is_empty()
    acme.set_team(atlas, acme.lena_id, acme.member_ids)
    expect turnouts(acme) == ["Atlas 0 of 5", "Beacon 0 of 3"]
  })
}

test "a disabled lead keeps the projects that they lead, and leaves the others" {
  play(() => {
    (acme, atlas, beacon) = Office.with_projects()
    cedar = acme.add_cedar()
    acme.disable("Lena")
    expect [atlas, beacon, cedar].map(id => acme.names_on(id))
      == ["Lena: Ann Bo Cy Di Ed", "Lena: Ann Bo Cy Ed", "Ann: Bo"]
  })
}

test "when disabling someone is refused, they stay on their projects" {
  play(() => {
    (acme, _, beacon) = Office.with_projects()
    ed_id = acme.id_of("Ed")
    admin_id = acme.id_of("admin")
    shown = Seen.of(acme.dana.send(Server.disabling.departure(ed_id)))
    expect acme.lena.send(Server.disabling.disable(ed_id, shown)) fails e and e.kind is :forbidden
    acme.set_team(beacon, acme.lena_id, acme.member_ids[..3] + [ed_id, admin_id])
    expect acme.disable("admin") fails e and e.kind is :forbidden

    // She isn't asked again about someone whom she can't disable anyway.
    expect acme.dana.send(Server.disabling.disable(admin_id, on_no_project())) fails e
      and e.kind is :forbidden
    expect turnouts(acme) == ["Atlas 0 of 5", "Beacon 0 of 5"]
  })
}

test "where a color is in, a disabled member leaves at the close, and their reply counts" {
  (has_replied, is_enabled_again) = (each(false, true), each(false, true))
  play(() => {
    (acme, atlas, _) = Office.with_projects()
    ed = acme.members[4]
    acme.declare(atlas, :green)
    if has_replied { ed.send(Server.check_in.reply(atlas, first_week, :red)) }
    acme.disable("Ed")
    expect ed.send(Server.check_in.mine()) fails e and e.kind is :signed_out
    if is_enabled_again { acme.enable("Ed") }
    acme.reply(atlas, [:red, :green, :green])
    expect turnouts(acme) == ["Atlas {if has_replied { 4 } else { 3 }} of 5", "Beacon 0 of 3"]

    kill()
    start([])
    acme.set_goal(atlas, "Ship by June")
    acme.close()
    answer = if has_replied { "Red, 4" } else { "None, 3" }
    expect results(acme, atlas) == ["{answer} of 5: Ann Bo Cy Di Ed"]
    expect acme.names_on(atlas) == "Lena: Ann Bo Cy Di"
  })
}

test "someone who was due to join never does, and the rest of that change still waits" {
  play(() => {
    (acme, atlas, beacon) = Office.with_projects()
    fay_id = acme.id_of("Fay")
    for id in [atlas, beacon] { acme.reply(id, [:red]) }
    acme.set_team(atlas, acme.lena_id, acme.member_ids + [fay_id])
    acme.set_team(beacon, acme.member_ids[0], [fay_id, acme.lena_id])
    acme.dana.send(Server.projects.set_archived(beacon, true))
    acme.disable("Fay")
    expect not acme.dana.send(Server.projects.settings(atlas)).is_team_changing
    expect acme.names_on(beacon) == "Lena: Ann Bo Cy Ed"

    acme.close()
    expect [atlas, beacon].map(id => acme.names_on(id)) == ["Lena: Ann Bo Cy Di Ed", "Ann: Lena"]
    expect acme.dana.send(Server.board.report(beacon)).is_archived
  })
}

test "someone who is due to lead still takes over, and a lead who is due to be a member leaves" {
  play(() => {
    (acme, atlas, _) = Office.with_projects()
    ed_id = acme.id_of("Ed")
    acme.reply(atlas, [:red])
    acme.set_team(atlas, ed_id, [acme.lena_id, acme.member_ids[0]])
    for name in ["Ed", "Lena"] { acme.disable(name) }
    acme.set_goal(atlas, "Ship by June")
    expect acme.names_on(atlas) == "Lena: Ann Bo Cy Di Ed"
    acme.close()
    expect acme.names_on(atlas) == "Ed: Ann"
  })
}

test "someone who is disabled can't be put on a project, old or new, until they're enabled" {
  has_color = each(false, true)
  play(() => {
    (acme, atlas, beacon) = Office.with_projects()
    fay_id = acme.id_of("Fay")
    if has_color {
      for id in [atlas, beacon] { acme.reply(id, [:red]) }
    }

    as_lead = Server.projects.add(Setup { name: "Cedar", lead_id: fay_id })
    as_member = Server.projects.add(Setup { ..acme.setup("Delta"), member_ids: [fay_id] })
    not_lead = "Fay is disabled, so can't be made the lead."
    not_member = "Fay is disabled, so can't be added as a member."

    acme.disable("Fay")
    expect acme.set_team(atlas, acme.lena_id, acme.member_ids + [fay_id]) fails e
      and e.message == not_member
    expect acme.set_team(beacon, fay_id, []) fails e and e.message == not_lead
    expect acme.dana.send(as_lead) fails e and e.message == not_lead
    expect acme.dana.send(as_member) fails e and e.message == not_member

    acme.enable("Fay")
    acme.set_team(atlas, acme.lena_id, acme.member_ids + [fay_id])
    acme.set_team(beacon, fay_id, [])
    (cedar, delta) = (acme.dana.send(as_lead), acme.dana.send(as_member))
    acme.close()
    expect [atlas, beacon, cedar, delta].map(id => acme.names_on(id))
      == ["Lena: Ann Bo Cy Di Ed Fay", "Fay: ", "Fay: ", "Lena: Fay"]
  })
}

test "a disabled lead's project can be saved, but once they're replaced they get no seat back" {
  has_color = each(false, true)
  play(() => {
    (acme, atlas, beacon) = Office.with_projects()
    fay_id = acme.id_of("Fay")
    if has_color { acme.reply(atlas, [:red]) }
    acme.disable("Lena")
    acme.set_goal(atlas, "Ship by June")
    expect acme.set_team(atlas, fay_id, [acme.lena_id]) fails e
      and e.message == "Lena is disabled, so can't be added as a member."

    acme.set_team(atlas, fay_id, acme.member_ids)
    expect acme.set_team(atlas, acme.lena_id, acme.member_ids) fails e
      and e.message == "Lena is disabled, so can't be made the lead."
    acme.close()
    expect acme.names_on(atlas) == "Fay: Ann Bo Cy Di Ed"
    expect acme.names_on(beacon) == "Lena: Ann Bo Cy Ed"
  })
}

test "someone whom an earlier release disabled stays until they're taken off, and can't come back" {
  play(() => {
    (acme, atlas, beacon) = Office.with_projects()
    ed_id = acme.id_of("Ed")
    disable_as_before(ed_id)
    expect turnouts(acme) == ["Atlas 0 of 5", "Beacon 0 of 4"]
    acme.set_goal(atlas, "Ship by June")
    expect acme.set_team(atlas, ed_id, []) fails e
      and e.message == "Ed is disabled, so can't be made the lead."

    acme.set_team(atlas, acme.lena_id, acme.member_ids[..4])
    expect acme.set_team(atlas, acme.lena_id, acme.member_ids) fails e
      and e.message == "Ed is disabled, so can't be added as a member."
    acme.close()
    expect acme.names_on(atlas) == "Lena: Ann Bo Cy Di"
    expect acme.names_on(beacon) == "Lena: Ann Bo Cy Ed"
  })
}
