import test_tabs { css }
import server/scenarios { TestClient }
import ../share/worries { Ticks }
import ./account { joined }
import ./main { play }
import ./office { Office, first_week, no_worries, start_of }
import ./projects

with scenarios, test_tabs

const staffing = Subject.worry(:staffing)
const shows_staffing: [Ticks] = [[:staffing], [:staffing], [], []]
const too_few: [Ticks] = [[:staffing, :scope], [:staffing, :scope], [:staffing, :scope]]

fn follow_up(acme: Office, project_id: Str, subject: Subject) -> Text {
  acme.dana.send(Server.follow_ups.open(project_id, subject, "Two testers join in March"))
}

fn drop_as(person: TestClient, project_id: Str, id: Str) {
  person.send(Server.follow_ups.drop(project_id, id, "Waiting for the audit"))
}

// How each follow-up stands, as Ann reads it on the project's page.
fn stands(acme: Office, project_id: Str) -> List<Text> {
  tab = acme.members[0].open_tab("/projects/{project_id}")
  shown = tab.texts(css(".follow-up .stand"))
  expect tab.count(css(".follow-up button")) == 0
  tab.close()
  shown
}

// Returns the texts on Ann's check-in, and checks that Lena's has the same.
fn on_check_ins(acme: Office) -> List<Text> {
  [ann, lena] = [acme.members[0], acme.lena].map(person => {
    tab = person.open_tab("/check-in")
    texts = tab.texts(css(".follow-up p:first-of-type"))
    tab.close()
    texts
  }) else never

  expect ann == lena
  ann
}

test "a director opens follow-ups, which the team sees newest first, and a stranger doesn't" {
  play(() => {
    var acme = Office()
    (atlas, beacon) = (acme.add_project("Atlas"), acme.add_project("Beacon"))
    acme.play_ticks(atlas, shows_staffing)
    tab = acme.dana.open_tab("/projects/{atlas}")
    expect tab.texts(css(".offers button")) == ["Follow up on Staffing", "Follow up on the gap"]
    for (subject, text) in [("Staffing", "Two testers join in March"), ("the gap", "We'll talk")] {
      tab.click("Follow up on {subject}")
      expect tab.value("What will be done?") == ""
      tab.type("What will be done?", text)
      tab.click("Open the follow-up")
    }

    expect tab.count(css(".offers, dialog")) == 0
    ann = acme.members[0].open_tab("/projects/{atlas}")
    expect ann.texts(css(".follow-up strong")) == ["The gap", "Staffing"]
    expect ann.texts(css(".follow-up:last-of-type p")) == [
      "Two testers join in March",
      "Opened by Dana on Mar 5, 2027, 12:00 AM",
      "Open, 0 of 2 good weeks",
    ]
    ann.visit("/projects/{beacon}")
    expect not ann.is_visible("Follow-ups")
    expect joined("ed").send(Server.board.report(atlas)) fails e and e.kind is :not_found
  })
}

test "a follow-up needs a director, an active project, a streak or a run, and a free subject" {
  play(() => {
    var acme = Office()
    atlas = acme.add_project("Atlas")
    for ticks in [shows_staffing, too_few] { acme.play_ticks(atlas, ticks, lead: :amber) }
    expect follow_up(acme, atlas, :worry(:scope)) fails e
      and e.message == "That worry has no streak to follow up."
    expect follow_up(acme, atlas, :gap) fails e
      and e.message == "The project has no run, so there's no gap to follow up."
    expect follow_up(acme, "nowhere", staffing) fails e and e.kind is :not_found
    expect acme.lena.send(Server.follow_ups.open(atlas, each(staffing, :gap), "Hire")) fails e
      and e.kind is :forbidden
    expect acme.lena.open_tab("/projects/{atlas}").count(css(".offers")) == 0

    acme.dana.send(Server.projects.set_archived(atlas, true))
    expect follow_up(acme, atlas, staffing) fails e
      and e.message == "That project has been archived."
    expect acme.dana.open_tab("/projects/{atlas}").count(css(".offers")) == 0
    acme.dana.send(Server.projects.set_archived(atlas, false))

    _ = follow_up(acme, atlas, staffing)
    expect follow_up(acme, atlas, staffing) fails e
      and e.message == "That subject already has an open follow-up."
  })
}

test "a follow-up takes 1 to 280 characters, and not just spaces" {
  play(() => {
    var acme = Office()
    atlas = acme.add_project("Atlas")
    acme.play_weeks([(atlas, "GGG", "AAA")])
    tab = acme.dana.open_tab("/projects/{atlas}")
    tab.click("Follow up on the gap")
    for text in [Text("   "), "é".repeat(281)] {
      tab.type("What will be done?", text)
      tab.click("Open the follow-up")
      expect tab.is_visible("Write 1 to 280 characters, and not just spaces.")

      body = `{"project_id":"` + atlas + `","subject":"gap","text":"` + text + `"}`
      refusal = acme.dana.post("/_calls/follow_ups/open", body)
      expect refusal.status() == 400 and refusal.body.contains("1 to 280")
    }

    tab.type("What will be done?", "é".repeat(280))
    tab.click("Open the follow-up")
    expect tab.count(css(".follow-up")) == 1 and tab.is_visible("é".repeat(280))
  })
}

test "a director drops a follow-up for good, and has to say why" {
  play(() => {
    var acme = Office()
    atlas = acme.add_project("Atlas")
    acme.play_weeks([(atlas, "GGG", "AAA")])
    id = follow_up(acme, atlas, :gap)
    expect drop_as(acme.lena, atlas, id) fails e and e.kind is :forbidden
    expect drop_as(acme.dana, "nowhere", id) fails e and e.kind is :not_found
    body = `{"project_id":"` + atlas + `","id":"` + id + `","reason":""}`
    refusal = acme.dana.post("/_calls/follow_ups/drop", body)
    expect refusal.status() == 400 and refusal.body.contains("1 to 280")
    expect stands(acme, atlas) == ["Open, 0 of 2 good weeks"]

    tab = acme.dana.open_tab("/projects/{atlas}")
    tab.click("Drop the follow-up on the gap")
    tab.click("Drop it")
    expect tab.count(css(".field-error")) == 1
    tab.type("Why is it being dropped?", "Waiting for the audit")
    tab.click("Drop it")
    expect tab.count(css(".follow-up button")) == 0 and tab.is_visible("Follow up on the gap")
    expect tab.is_visible("Two testers join in March")
    tab.close()

    expect stands(acme, atlas) == ["Dropped by Dana: “Waiting for the audit”"]
    expect drop_as(acme.dana, atlas, id) fails e
      and e.message == "That follow-up has already been dropped."
    expect on_check_ins(acme).is_empty()
    acme.play_weeks([(atlas, "GG", "GG")])
    expect stands(acme, atlas) == ["Dropped by Dana: “Waiting for the audit”"]
  })
}

test "two good results with no bad one between them clear a follow-up, for good" {
  play(() => {
    var acme = Office()
    atlas = acme.add_project("Atlas")
    acme.play_ticks(atlas, shows_staffing)
    id = follow_up(acme, atlas, staffing)
    _ = acme.add_project("Beacon")
    expect on_check_ins(acme) == ["Two testers join in March"]
    for (ticks, good_weeks) in [
      (no_worries, 1),
      (shows_staffing, 0),
      (no_worries, 1),
      (too_few, 1),
    ] {
      acme.play_ticks(atlas, ticks)
      expect stands(acme, atlas) == ["Open, {good_weeks} of 2 good weeks"]
    }

    acme.play_ticks(atlas, no_worries)
    expect stands(acme, atlas) == ["Cleared in the week of Apr 5, 2027"]
    expect on_check_ins(acme).is_empty()
    expect drop_as(acme.dana, atlas, id) fails e
      and e.message == "That follow-up has already been cleared."

    acme.play_ticks(atlas, shows_staffing)
    _ = follow_up(acme, atlas, staffing)
    expect stands(acme, atlas) == ["Open, 0 of 2 good weeks", "Cleared in the week of Apr 5, 2027"]
  })
}

test "a follow-up on the gap goes by the lead's color, declared or carried" {
  play(() => {
    var acme = Office()
    atlas = acme.add_project("Atlas")
    acme.play_weeks([(atlas, "GGG", "AAA")])
    _ = follow_up(acme, atlas, :gap)
    for (lead, stand) in [
      ("-", "Open, 0 of 2 good weeks"),
      ("A", "Open, 1 of 2 good weeks"),
      ("-", "Cleared in the week of Apr 5, 2027"),
    ] {
      acme.play_weeks([(atlas, lead, "A")])
      expect stands(acme, atlas) == [stand]
    }
  })
}

test "archiving leaves a follow-up open, and restoring carries on where it was" {
  has_other_project = each(false, true)
  play(() => {
    var acme = Office()
    atlas = acme.add_project("Atlas")
    acme.play_ticks(atlas, [[:scope], [:scope], [:quality], [:quality]])
    _ = follow_up(acme, atlas, :worry(:scope))
    acme.tick(atlas, [[:quality], [:quality], [:quality], [:quality]])
    acme.dana.send(Server.projects.set_archived(atlas, true))
    acme.play_ticks(atlas, [])
    expect stands(acme, atlas) == ["Open, 1 of 2 good weeks"]
    expect follow_up(acme, atlas, :worry(:quality)) fails e
      and e.message == "That project has been archived."

    if has_other_project { acme.play_weeks([(acme.add_project("Beacon"), "GG", "GG")]) }
    acme.return_at(start_of(first_week + 4))
    acme.dana.send(Server.projects.set_archived(atlas, false))
    expect stands(acme, atlas) == ["Open, 1 of 2 good weeks"]
    acme.play_ticks(atlas, no_worries)
    expect stands(acme, atlas) == ["Cleared in the week of Mar 29, 2027"]
  })
}

// The board's run for the only project, and whether it's marked as needing a follow-up.
fn run_and_mark(acme: Office) -> (Text, Bool) {
  tab = acme.dana.open_tab("/")
  shown = (tab.texts(css(".run")).join(""), tab.is_visible("Needs a follow-up"))
  tab.close()
  shown
}

test "a run of three needs a follow-up, for as long as none is open on any subject" {
  subject = each(Subject.gap, staffing)
  play(() => {
    var acme = Office()
    atlas = acme.add_project("Atlas")
    acme.play_weeks([(atlas, "GG", "AA")])
    expect run_and_mark(acme) == ("2 weeks", false)
    acme.play_ticks(atlas, shows_staffing)
    expect run_and_mark(acme) == ("3 weeks", true)
    id = follow_up(acme, atlas, subject)
    expect run_and_mark(acme) == ("3 weeks", false)
    drop_as(acme.dana, atlas, id)
    expect run_and_mark(acme) == ("3 weeks", true)
  })
}
