import server/scenarios
import ./account { joined }
import ./main { play }
import ./office { Office }
import ./projects
import ./setups { Setup }

with scenarios

test "a run goes back further than the weeks that the board shows" {
  play(() => {
    var acme = Office()
    acme.play_weeks([(acme.add_project("Atlas"), "GGGGGGGGGGGGGG", "GAAAAAAAAAAAAR")])
    [atlas] = acme.lena.send(Server.board.standings()) else never
    expect atlas.run == 13 and atlas.recent.size == 12 and atlas.recent[11].team == :red
  })
}

test "a director sees every project, and others only their own" {
  play(() => {
    (acme, stranger) = (Office(), joined("mal"))
    _ = acme.add_project("Atlas")
    solo = acme.dana.send(Server.projects.add(Setup { name: "Solo", lead_id: acme.lena_id }))
    people = [acme.dana, acme.lena, acme.members[0], stranger]
    expect people.map(it => it.send(Server.board.standings()).size) == [2, 2, 1, 0]
    expect acme.members[0].send(Server.board.report(solo)) fails e and e.kind is :not_found

    acme.dana.send(Server.projects.set_archived(solo, true))
    expect people.map(it => it.send(Server.board.standings()).size) == [1, 1, 1, 0]
    expect people.map(it => it.send(Server.board.archive()).size) == [1, 1, 0, 0]
  })
}

test "past trouble is listed newest first, for just the projects that someone may see" {
  play(() => {
    var acme = Office()
    (atlas, beacon) = (acme.add_project("Atlas"), acme.add_project("Beacon"))
    acme.play_weeks([(atlas, "GAA", "GGG"), (beacon, "GGR", "RRR")])
    acme.dana.send(Server.projects.set_archived(beacon, true))
    expect acme.lena.send(Server.board.troubles()).map(it => (it.project_name, it.trouble.verdict))
      == [("Beacon", :team_first(2)), ("Atlas", :lead_first)]
    expect joined("mal").send(Server.board.troubles()).is_empty()
  })
}

test "a color is carried past a change of lead, and from before the weeks that the board shows" {
  play(() => {
    var acme = Office()
    atlas = acme.add_project("Atlas")
    acme.play_weeks([(atlas, "G", "G")])
    acme.set_team(atlas, acme.id_of("Dana"), acme.member_ids)
    acme.play_weeks([(atlas, "-------------", "AAAAAAAAAAAAA")])
    [shown] = acme.dana.send(Server.board.standings()) else never
    expect shown.run == 13 and shown.recent.all(it => it.carried == :green)
  })
}
