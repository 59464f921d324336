// What happens when a director changes a project that already has a color for the open week.
import calls { Edit }
import server/scenarios { kill, start }
import ../share/colors { Color }
import ./board
import ./check_in { DeclarationForm }
import ./main { play }
import ./office { Office, first_week }
import ./people { invited, send_invitation }
import ./projects
import ./setups { Setup }

with scenarios

// Returns the names in a project's first result, with the lead's first.
fn named(acme: Office, project_id: Str) -> List<Text> {
  asked = acme.dana.send(Server.board.report(project_id)).asked[0]
  [asked.lead_name] + asked.member_names
}

test "accounts that are swapped in after a reply can't be pooled with it, and join the next week" {
  play(() => {
    acme = Office()
    (atlas, puppets) = (acme.add_project("Atlas"), ["Pa", "Pe", "Po"].map(name => invited(name)))
    pa = puppets[0].0
    acme.reply(atlas, [:amber])
    acme.set_team(atlas, acme.lena_id, puppets.map(it => it.1))
    expect pa.send(Server.check_in.reply(atlas, first_week, :green)) fails e
      and e.kind is :not_found
    expect pa.send(Server.board.report(atlas)) fails e and e.kind is :not_found

    kill()
    start([])
    for i, color in [Color.green, :red, :red] {
      acme.members[i + 1].send(Server.check_in.reply(atlas, first_week, color))
    }

    acme.close()
    expect acme.history(atlas).map(it => (it.team, it.reply_count, it.team_size))
      == [(some(:red), 4, 4)]
    expect named(acme, atlas) == ["Lena", "Ann", "Bo", "Cy", "Di"]
    pa.send(Server.check_in.reply(atlas, first_week + 1, :green))
    expect acme.reply(atlas, [:green]) fails e and e.kind is :not_found
  })
}

test "a new lead takes over after the close, and a new name at once" {
  play(() => {
    acme = Office()
    (atlas, ann) = (acme.add_project("Atlas"), acme.members[0])
    acme.declare(atlas, :red)
    apollo = Setup {
      name: "Apollo",
      goal: "Land",
      lead_id: acme.member_ids[0],
      member_ids: acme.member_ids[1..],
    }

    _ = acme.dana.send(Server.projects.update(atlas, Edit.of(acme.setup("Atlas"), apollo)))
    change = Edit.of(none, some(DeclarationForm { color: :green }))
    expect ann.send(Server.check_in.declare(atlas, first_week, change)) fails e
      and e.message == "Only the project's lead can declare its color."
    acme.reply(atlas, [:green])
    before = ann.send(Server.board.report(atlas))
    expect [before.name, before.goal, before.lead_name] == ["Apollo", "Land", "Lena"]

    acme.close()
    after = ann.send(Server.board.report(atlas))
    expect after.weeks.map(it => (it.lead, it.team, it.reply_count, it.team_size))
      == [(some(:red), none, 1, 4)]
    expect after.lead_name == "Ann"
    expect named(acme, atlas) == ["Lena", "Ann", "Bo", "Cy", "Di"]
  })
}

test "archiving waits until the close has recorded the result, and can be taken back" {
  is_taken_back = each(false, true)
  play(() => {
    acme = Office()
    atlas = acme.add_project("Atlas")
    acme.declare(atlas, :green)
    acme.reply(atlas, [:red, :red])
    acme.dana.send(Server.projects.set_archived(atlas, true))
    expect acme.dana.send(Server.board.standings()).size == 1
    for member in acme.members[2..] { member.send(Server.check_in.reply(atlas, first_week, :red)) }
    if is_taken_back { acme.dana.send(Server.projects.set_archived(atlas, false)) }

    acme.close()
    expect acme.history(atlas).map(it => (it.lead, it.team, it.reply_count, it.team_size))
      == [(some(:green), some(:red), 4, 4)]
    expect acme.dana.send(Server.board.report(atlas)).is_archived != is_taken_back
  })
}

test "a change applies at once before the first color, and after it the last one saved stands" {
  play(() => {
    acme = Office()
    (atlas, (ed, ed_id), (flo, flo_id)) = (acme.add_project("Atlas"), invited("Ed"), invited("Flo"))
    replying = Server.check_in.reply(atlas, first_week, :red)
    acme.set_team(atlas, acme.lena_id, acme.member_ids + [ed_id])
    ed.send(replying)
    acme.set_team(atlas, acme.lena_id, acme.member_ids)
    acme.set_team(atlas, acme.lena_id, acme.member_ids + [ed_id, flo_id])
    expect flo.send(replying) fails e and e.kind is :not_found

    acme.close()
    report = flo.send(Server.board.report(atlas))
    expect report.weeks.map(it => (it.reply_count, it.team_size)) == [(1, 5)]
    expect named(acme, atlas) == ["Lena", "Ann", "Bo", "Cy", "Di", "Ed"]
    expect report.member_names == ["Ann", "Bo", "Cy", "Di", "Ed", "Flo"]
  })
}

test "an invitation isn't withdrawn while its person is waiting to join a project, or to leave it" {
  play(() => {
    var acme = Office()
    (leaver, joiner, regulars) =
      (send_invitation(acme.dana, "Ned"), send_invitation(acme.dana, "Oz"), copy acme.member_ids)
    acme.member_ids.push(leaver)
    atlas = acme.add_project("Atlas")
    acme.reply(atlas, [:red])
    acme.set_team(atlas, acme.lena_id, regulars + [joiner])
    expect acme.dana.send(Server.people.withdraw(joiner)) fails e
      and e.message == "Take them off Atlas first."
    expect acme.dana.send(Server.people.withdraw(leaver)) fails e
      and e.message == "They're on Atlas until the week is closed."

    acme.close()
    acme.dana.send(Server.people.withdraw(leaver))
    expect named(acme, atlas).last() == "Ned"
  })
}

test "saving the week's own people in another order leaves nothing waiting" {
  play(() => {
    acme = Office()
    atlas = acme.add_project("Atlas")
    acme.reply(atlas, [:red])
    acme.set_team(atlas, acme.lena_id, [])
    acme.set_team(atlas, acme.lena_id, acme.member_ids.reversed())
    expect not acme.dana.send(Server.projects.settings(atlas)).is_team_changing
  })
}
