import test_tabs { css }
import server/scenarios
import ./account { joined }
import ./main { play }
import ./office { Office }
import ./projects

with scenarios, test_tabs

test "the menu leads back to the board, and marks where you are" {
  play(() => {
    tab = joined("ned").open_tab("/check-in")
    expect tab.texts(css("nav [aria-current]")) == ["Check in"]
    tab.click("Board")
    expect tab.address() == "/" and tab.texts(css("nav [aria-current]")) == ["Board"]
  })
}

type Viewer = director | lead | member | newcomer

// This finds the screens by their links, so it covers new ones too.
test "every link that someone is shown leads to a screen that they may open" {
  set_time_limit(2m)
  viewer = each(Viewer.all)
  play(() => {
    acme = Office()
    acme.play_weeks([(acme.add_project("Atlas"), "GR", "RR")])
    acme.dana.send(Server.projects.set_archived(acme.add_project("Old"), true))
    (person, screen_count) = match viewer {
      :director => (acme.dana, 12)
      :lead => (acme.lena, 7)
      :member => (acme.members[0], 7)
      :newcomer => (joined("ned"), 5)
    }

    tab = person.open_tab("/")
    var unvisited: List<Text> = ["/"], found = Set.of(unvisited)
    while unvisited.pop() is some(address) {
      tab.visit(address)
      for text in tab.texts(css("a")) {
        if tab.address() != address { tab.back() }
        tab.click(css("a", text: text))
        expect tab.count(css(".shell h1")) == 1  // The error page is outside the shell.
        if found.add(tab.address()) { unvisited.push(tab.address()) }
      }
    }

    expect found.size == screen_count
  })
}
