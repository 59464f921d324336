// Scenes in which someone else changes a project's team while Dana has its form open.
import test_tabs { BrowserTab, css }
import server/scenarios { wait }
import ./account { signed_in }
import ./disabling { Firm, names_on }
import ./main { play }
import ./people { invitee }
import ./project_forms { pick }

with scenarios, test_tabs

fn remove(tab: BrowserTab, name: Str) {
  tab.click("Remove: {name} ({name.lower_ascii()}@example.com)")
}

fn news(tab: BrowserTab) -> List<Text> { tab.texts(css(".meanwhile li")) }

test "the form names each member who was added or taken off meanwhile" {
  delay = each(0s, 5s)  // With none, the server refuses the save before the page has heard.
  (choice, members) = each(("Use theirs", "Ann Bo Ed Fay"), ("Keep mine", "Ann Bo Cy Ed Di"))
  play(() => {
    Firm { acme, beacon, .. } = Firm()
    tab = acme.dana.open_tab("/projects/{beacon}/edit")
    pick(tab, "Members", "Di")
    expect tab.count(css(".meanwhile")) == 0

    other = signed_in("admin").open_tab("/projects/{beacon}/edit")
    pick(other, "Members", "Fay")
    remove(other, "Cy")
    other.click("Save")
    wait(delay)
    tab.click("Save")
    expect names_on(acme, beacon) == "Lena: Ann Bo Ed Fay"
    expect news(tab) == [
      "Fay was added to the members.",
      "Cy was taken off the members.",
      "Saving what's in this form would take Fay off the project.",
    ]

    for button in [choice, "Save"] { tab.click(button) }
    expect names_on(acme, beacon) == "Lena: {members}"
  })
}

test "the form names the lead who was saved meanwhile, and doesn't show their id" {
  delay = each(0s, 5s)
  (choice, lead) = each(("Keep mine", "Fay"), ("Use theirs", "Ed"))
  play(() => {
    Firm { acme, atlas, ed_id, .. } = Firm()
    tab = acme.dana.open_tab("/projects/{atlas}/edit")
    pick(tab, "Lead", "Fay")
    acme.set_team(atlas, ed_id, acme.member_ids[..4])
    wait(delay)
    tab.click("Save")
    expect not tab.screen().contains(ed_id)
    expect news(tab) == [
      "The lead is now Ed.",
      "Ed was taken off the members.",
      "Saving what's in this form would take Ed off the project.",
    ]

    for button in [choice, "Save"] { tab.click(button) }
    expect names_on(acme, atlas) == "{lead}: Ann Bo Cy Di"
  })
}

test "the form names someone who came and went, even once their invitation is withdrawn" {
  play(() => {
    Firm { acme, atlas, .. } = Firm()
    tab = acme.dana.open_tab("/projects/{atlas}/edit")
    gus_id = invitee("Gus")
    acme.set_team(atlas, acme.lena_id, acme.member_ids + [gus_id])
    wait(5s)
    expect news(tab) == ["Gus was added to the members."]

    acme.set_team(atlas, acme.lena_id, acme.member_ids)
    acme.dana.send(Server.people.withdraw(gus_id))
    wait(5s)
    expect news(tab) == ["Gus was taken off the members."]
  })
}

test "the form gives the address of someone who shares their name" {
  play(() => {
    Firm { acme, atlas, .. } = Firm()
    tab = acme.dana.open_tab("/projects/{atlas}/edit")
    namesake = acme.dana.send(Server.people.invite("Ann", "ann.lee@example.com", :member))
    acme.set_team(atlas, acme.lena_id, acme.member_ids[..3] + [namesake])
    wait(5s)
    expect news(tab) == [
      "Ann (ann.lee@example.com) was added to the members.",
      "Di and Ed were taken off the members.",
    ]
  })
}
