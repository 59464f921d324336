// Scenes in which members say what worries them.
import test_tabs { css }
import server/scenarios { kill, start }
import ../share/worries { Ticks }
import ./check_in { post_worries }
import ./main { play }
import ./office { Office, first_week, no_worries }

with scenarios, test_tabs

// The team's answer, the turnout and the worries in each row of a project's history.
fn history_rows(acme: Office, project_id: Str) -> List<Text> {
  tab = acme.members[0].open_tab("/projects/{project_id}")
  List.filled_by(tab.count(css("tbody tr")), row => {
    cells = tab.texts(css("tbody tr:nth-child({row + 1}) > *"))
    "{cells[2]}, {cells[3]}: {cells[6]}"
  })
}

// Returns the streaks and marks on the board, and checks that the project's page has those streaks.
fn board_badges(acme: Office) -> List<Text> {
  tab = acme.dana.open_tab("/")
  (streaks, badges) = (tab.texts(css(".streaks li")), tab.texts(css(".ranking .badge")))
  tab.click("Atlas")
  expect tab.texts(css(".streaks li")) == streaks
  tab.close()
  badges
}

fn every_screen(acme: Office, project_id: Str) -> List<Text> {
  [acme.dana, acme.lena, acme.members[0]].flat_map(person => {
    tab = person.open_tab("/")
    "/ /check-in /hindsight /week /projects/{project_id}".words().list().map(address => {
      tab.visit(address)
      tab.screen()
    })
  })
}

test "worries change no screen until the close, which shows the shared ones in their order" {
  set_time_limit(2m)
  play(() => {
    acme = Office()
    atlas = acme.add_project("Atlas")
    acme.declare(atlas, :green)
    acme.reply(atlas, [:red, :green, :amber, :amber])
    with_no_ticks = every_screen(acme, atlas)

    [ann, bo, cy, di] = acme.members else never
    ann.send(Server.check_in.reply(atlas, first_week, :red, [:staffing, :schedule]))
    bo.send(Server.check_in.reply(atlas, first_week, :green, [:staffing]))
    cy.send(Server.check_in.reply(atlas, first_week, :amber, [:schedule, :staffing]))
    di.send(Server.check_in.reply(atlas, first_week, :amber, [:quality]))
    expect every_screen(acme, atlas) == with_no_ticks

    kill()
    start([])
    acme.close()
    expect history_rows(acme, atlas) == ["Amber, 4 of 4: Schedule, Staffing"]
    expect board_badges(acme) == ["Schedule, 1 week", "Staffing, 1 week"]
  })
}

test "a second reply replaces its sender's worries, unless it's refused" {
  play(() => {
    var acme = Office()
    atlas = acme.add_project("Atlas")
    acme.tick(atlas, [[:scope], [:scope], [:quality], [:quality]])
    acme.members[1].send(Server.check_in.reply(atlas, first_week, :amber))
    expect post_worries(acme.members[2], atlas, `["scope","schedule","staffing"]`) == 400
    expect post_worries(acme.members[3], atlas, `["scope","scope"]`) == 400
    acme.close()

    // Had the late one counted toward this week, Scope would have two ticks.
    acme.tick(atlas, [[:scope], [], [], []])
    expect acme.members[1].send(Server.check_in.reply(atlas, first_week, :amber, [:scope])) fails e
      and e.message == "That week has been closed, so your color wasn't counted."
    acme.close()
    expect history_rows(acme, atlas) == ["Amber, 4 of 4: ", "Amber, 4 of 4: Quality"]
  })
}

test "a worry needs a third of the replies, and not of the team" {
  play(() => {
    var acme = Office()
    for name in ["Ed", "Flo", "Gus", "Hal", "Ida"] { acme.hire(name) }
    atlas = acme.add_project("Atlas")
    ticks: [Ticks] = [[:scope], [:scope], [:quality], [:quality], [:quality], [], [], [], []]
    for reply_count in [6, 7, 9] { acme.play_ticks(atlas, ticks[..reply_count]) }
    expect history_rows(acme, atlas)
      == ["Amber, 9 of 9: Quality", "Amber, 7 of 9: Quality", "Amber, 6 of 9: Scope, Quality"]
    expect board_badges(acme) == ["Quality, 3 weeks", "Needs a follow-up"]
  })
}

test "the boxes that a member ticks are the worries that count" {
  play(() => {
    acme = Office()
    atlas = acme.add_project("Atlas")
    acme.tick(atlas, [[:direction, :scope], [:dependencies], []])
    tab = acme.members[3].open_tab("/check-in")
    tab.click(css(".tile[data-color=green] input"))
    for label in ["Direction", "Dependencies", "Seal my reply"] { tab.click(label) }
    acme.close()
    expect acme.history(atlas)[0].worries == [:dependencies, :direction]
  })
}

test "too few replies neither add to a streak nor end it, and any other week without it does" {
  play(() => {
    var acme = Office()
    atlas = acme.add_project("Atlas")
    two_of_four: [Ticks] = [[:staffing], [:staffing], [], []]
    for _ in 0..2 { acme.play_ticks(atlas, two_of_four, lead: :amber) }
    both: Ticks = [:staffing, :scope]
    acme.play_ticks(atlas, [both, both, both], lead: :amber)
    expect history_rows(acme, atlas)[0] == "Too few replies, 3 of 4: "
    expect board_badges(acme) == ["Staffing, 2 weeks"]

    acme.play_ticks(atlas, two_of_four, lead: :amber)
    expect board_badges(acme) == ["Staffing, 3 weeks", "Needs a follow-up"]
    acme.play_ticks(atlas, [[:staffing], [], [], []], lead: :amber)
    expect board_badges(acme).is_empty()
  })
}

test "the board and a project's page say that its tags are the team's worries" {
  play(() => {
    var acme = Office()
    (atlas, beacon) = (acme.add_project("Atlas"), acme.add_project("Beacon"))
    acme.tick(beacon, no_worries)
    acme.play_ticks(atlas, List.filled(4, [:staffing]))
    tab = acme.dana.open_tab("/")
    rows = tab.texts(css(".ranking tbody tr"))
    expect rows[0].contains("The team's worries: Staffing, 1 week")
    expect rows[1].contains("Beacon") and not rows[1].lower_ascii().contains("worr")

    tab.click("Atlas")
    expect tab.texts(css(".latest .streaks")) == ["The team's worries: Staffing, 1 week"]
    tab.visit("/projects/{beacon}")
    expect tab.count(css(".latest")) == 1 and tab.count(css(".streaks")) == 0
  })
}
