import test_tabs { css }
import server/scenarios { becomes_true }
import ./account { joined }
import ./follow_ups
import ./main { play }
import ./office { Office }
import ./people
import ./projects
import ./setups { Setup }

with scenarios, test_tabs

test "the menu leads back to the board, and marks where you are" {
  play(() => {
    tab = joined("ned").open_tab("/check-in")
    expect tab.texts(css("nav [aria-current]")) == ["Check in"]
    tab.click("Board")
    expect tab.address() == "/" and tab.texts(css("nav [aria-current]")) == ["Board"]
  })
}

type Viewer = director | lead | member | newcomer

// This finds the screens by their links, so it covers new ones too.
test "every link that someone is shown leads to a screen that they may open" {
  set_time_limit(2m)
  viewer = each(Viewer.all)
  play(() => {
    var acme = Office()
    acme.play_weeks([(acme.add_project("Atlas"), "GR", "RR")])
    acme.dana.send(Server.projects.set_archived(acme.add_project("Old"), true))
    (person, screen_count) = match viewer {
      :director => (acme.dana, 12)
      :lead => (acme.lena, 7)
      :member => (acme.members[0], 7)
      :newcomer => (joined("ned"), 5)
    }

    tab = person.open_tab("/")
    var unvisited: List<Text> = ["/"], found = Set.of(unvisited)
    while unvisited.pop() is some(address) {
      tab.visit(address)
      for text in tab.texts(css("a")) {
        if tab.address() != address { tab.back() }
        tab.click(css("a", text: text))
        expect tab.count(css(".shell h1")) == 1  // The error page is outside the shell.
        if found.add(tab.address()) { unvisited.push(tab.address()) }
      }
    }

    expect found.size == screen_count
  })
}

test "each screen fits its window, with every text at its longest and in one word" {
  set_time_limit(5m)
  play(() => {
    var acme = Office()
    invitation = Server.people.invite("W".repeat(100), "{"w".repeat(64)}@example.com", :member)
    long_id = acme.dana.send(invitation)
    var setup = Setup { ..acme.setup("W".repeat(60)), goal: "W".repeat(160) }
    setup.member_ids.push(long_id)
    id = acme.dana.send(Server.projects.add(setup))
    _ = acme.dana.send(Server.projects.add(Setup { name: "Beacon", lead_id: long_id }))
    acme.dana.send(Server.projects.set_archived(acme.add_project("M".repeat(60)), true))
    acme.play_weeks([(id, "G", "R")])
    long_text = "W".repeat(280)
    opening = Server.follow_ups.open(id, :gap, long_text)
    acme.dana.send(Server.follow_ups.drop(id, acme.dana.send(opening), long_text))
    _ = acme.dana.send(opening)
    acme.declare(id, :red, long_text)
    acme.tick(id, [
      [:schedule, :staffing],
      [:schedule, :direction],
      [:dependencies, :staffing],
      [:dependencies, :direction],
    ])
    acme.close()
    acme.close()
    acme.reply(id, [:red])
    acme.set_team(id, long_id, acme.member_ids)
    acme.dana.send(Server.projects.set_archived(id, true))

    for (person, addresses) in [
      (acme.lena, Text("/ /check-in")),
      (acme.members[0], "/check-in"),
      (acme.dana, "/ /hindsight /week /people /projects/{id} /projects/{id}/edit"),
    ] {
      tab = person.open_tab("/")
      for address in addresses.words() {
        tab.visit(address)
        for width in [390, 1200] {
          tab.resize(width, 800)
          expect not tab.overflows_horizontally(css("html, main, .card, .follow-up"))
        }
      }
    }

    phone = acme.lena.open_tab("/projects/{id}")
    phone.resize(390, 800)
    phone.click("Who was asked in the week of Mar 1, 2027")
    expect not phone.overflows_horizontally(css("html, .floating-panel, .roster"))

    form = acme.dana.open_tab("/projects/{id}/edit")
    form.resize(390, 800)
    acme.set_team(id, acme.lena_id, acme.member_ids + [long_id])
    expect becomes_true(10s, () => form.count(css(".meanwhile")) == 1)
    expect not form.overflows_horizontally(css("html, .card, .meanwhile"))

    office = acme.dana.open_tab("/people")
    office.resize(390, 800)
    office.click("Change {"w".repeat(64)}@example.com")
    office.click("Disable")
    expect office.count(css("dialog")) == 1
    expect not office.overflows_horizontally(css("html, dialog"))
  })
}
