import test_tabs { css }
import server/scenarios
import ../share/colors { Color }
import ./account { joined, signed_in }
import ./check_in
import ./main { play }
import ./office { Office }
import ./projects

with scenarios, test_tabs

test "the board ranks the projects, and totals their latest week" {
  play(() => {
    var acme = Office()
    ids = ["Calm", "Long", "Melon", "Quiet", "Wary"].map(name => acme.add_project(name))
    acme.play_weeks([
      (ids[0], "GGR", "RRR"),
      (ids[1], "GGA", "AAR"),
      (ids[2], "GGG", "GGR"),
      (ids[3], "GGG", "GA-"),
      (ids[4], "RR-", "GGG"),
    ])
    _ = acme.add_project("New")

    tab = acme.dana.open_tab("/")
    expect tab.texts(css(".title a")) == ["Long", "Melon", "Quiet", "Calm", "New", "Wary"]
    expect tab.texts(css(".rank")) == ["1", "2", "2", "", "", ""]
    expect tab.texts(css(".run")) == ["3 weeks", "1 week", "1 week on hold", "–", "–", "–"]
    expect tab.texts(css("td:nth-child(3)"))
      == ["Amber", "Green", "Green", "Red", "–", "Red, carried over"]
    expect tab.texts(css("td:nth-child(4)"))
      == ["Red", "Red", "Too few replies", "Red", "–", "Green"]
    expect tab.texts(css(".stats dd")) == ["2 of 6", "1", "3 weeks", "1"]
    expect tab.has_text(css("main"), "results for the week of Mar 15, 2027")
    expect tab.has_text(css("main"), "“On hold” means that too few replied in the latest week.")

    acme.play_weeks([(ids[1], "G", "-")])
    tab.reload()
    expect tab.texts(css(".stats dd")) == ["0 of 6", "0", "3 weeks", "6"]
  })
}

test "a row's slice and strip draw the lead's colors and the team's" {
  play(() => {
    var acme = Office()
    acme.play_weeks([(acme.add_project("Atlas"), "AG", "-R")])
    tab = acme.members[0].open_tab("/")
    expect tab.attribute(css("td .rind"), "data-color") == "green"
    expect tab.attribute(css("td .flesh"), "data-color") == "red"
    expect tab.attribute(css(".rosy"), "aria-label") == "Mar 8. Lead: Green. Team: Red."
    expect tab.attribute(css(".rosy .mark:first-child"), "data-color") == "green"
    expect tab.attribute(css(".rosy .mark:last-child"), "data-color") == "red"
  })
}

test "an archived project leaves the ranking, and comes back with its result's date" {
  play(() => {
    var acme = Office()
    (atlas, _) = (acme.add_project("Atlas"), acme.add_project("Beacon"))
    acme.play_weeks([(atlas, "G", "R")])
    acme.dana.send(Server.projects.set_archived(atlas, true))
    acme.close()
    tab = acme.dana.open_tab("/")
    expect tab.texts(css(".title a")) == ["Beacon"] and tab.texts(css(".archive a")) == ["Atlas"]

    acme.dana.send(Server.projects.set_archived(atlas, false))
    tab.reload()
    expect tab.texts(css(".title small")) == ["Led by Lena, as of Mar 1, 2027", "Led by Lena"]
  })
}

test "an empty board says what to do next" {
  play(() => {
    expect signed_in("admin").open_tab("/").is_visible("Invite your people")
    expect joined("ned").open_tab("/").is_visible("You aren't on a project yet")
  })
}

test "a lead who goes quiet is still ranked by the last color that they declared" {
  (lead, team, run) = each(("G-----", "ARRRRR", "6 weeks"), ("GG---", "GAR-R", "3 weeks"))
  play(() => {
    var acme = Office()
    acme.play_weeks([(acme.add_project("Atlas"), lead, team)])
    tab = acme.dana.open_tab("/")
    expect tab.texts(css(".run")) == [run]
    expect tab.texts(css(".stats dd")) == ["1 of 1", "1", run, "0"]
    expect tab.texts(css("td:nth-child(3)")) == ["Green, carried over"]
    expect tab.attribute(css("td .rind.carried"), "data-color") == "green"
    expect tab.count(css(".strip .carried[data-color=green]")) == lead.bytes.count(it => it == '-')
    expect tab.attribute(css(".strip > :nth-child(3)"), "aria-label")
      == "Mar 15. Lead: Green, carried over. Team: Red."
  })
}

test "there's no color to carry before the first declaration" {
  play(() => {
    var acme = Office()
    atlas = acme.add_project("Atlas")
    acme.play_weeks([(atlas, "--", "RR")])
    tab = acme.dana.open_tab("/")
    expect tab.texts(css("td:nth-child(3)")) == ["Not declared"] and tab.texts(css(".run")) == ["–"]
    acme.play_weeks([(atlas, "A", "R")])
    tab.reload()
    expect tab.texts(css(".run")) == ["1 week"] and tab.count(css(".carried")) == 0
    tab.click("Hindsight")
    expect tab.is_visible("No lead's color has got worse yet.")
  })
}

test "a member's ranks and totals are among their own projects" {
  play(() => {
    var (acme, atlas, beacon) = Office.with_projects()
    for color in [Color.green, :green, :red] {
      for id in [atlas, beacon] { acme.declare(id, :green) }
      acme.reply(atlas, List.filled(5, color))
      for member in acme.members.filter(it => it.name != "Di") {
        member.send(Server.check_in.reply(beacon, acme.week(), :amber))
      }

      acme.close()
    }

    dana = acme.dana.open_tab("/")
    expect dana.texts(css(".title a")) == ["Beacon", "Atlas"]
    expect dana.texts(css(".rank")) == ["1", "2"]
    expect dana.texts(css(".stats dd")) == ["2 of 2", "1", "3 weeks", "0"]

    di = acme.members[3].open_tab("/")
    expect di.texts(css("h1")) == ["Your projects"]
    expect di.texts(css(".title a")) == ["Atlas"] and di.texts(css(".rank")) == ["1"]
    expect di.texts(css(".stats dd")) == ["1 of 1", "1", "1 week", "0"]
  })
}
