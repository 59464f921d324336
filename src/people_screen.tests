import test_tabs { BrowserTab, css }
import server/scenarios { wait }
import ./account { signed_in }
import ./main { play }
import ./office { Office }
import ./people { send_invitation }
import ./projects

with scenarios, test_tabs

// Chooses "Disable" for someone, and returns what the director is told.
fn ask_to_disable(tab: BrowserTab, name: Str) -> Text {
  tab.click("Change {name.lower_ascii()}@example.com")
  tab.click("Disable")
  expect tab.texts(css("dialog h2")) == ["Disable {name}?"]
  question(tab)
}

fn question(tab: BrowserTab) -> Text { tab.texts(css("dialog p")).join(" ") }

fn confirm(tab: BrowserTab) { tab.click(css("dialog button", text: "Disable")) }

fn disabled_count(tab: BrowserTab) -> Int { tab.count(css(".badge", text: "Disabled")) }

test "disabling asks first, cancelling changes nothing, and enabling doesn't ask" {
  is_archived = each(false, true)
  play(() => {
    (acme, atlas, beacon) = Office.with_projects()
    acme.dana.send(Server.projects.set_archived(beacon, is_archived))
    tab = acme.dana.open_tab("/people")
    told = "They'll leave Atlas and Beacon. No project will need a new lead."
    expect ask_to_disable(tab, "Ed") == told
    tab.click("Cancel")
    expect disabled_count(tab) == 0
    expect [atlas, beacon].map(id => acme.names_on(id))
      == ["Lena: Ann Bo Cy Di Ed", "Lena: Ann Bo Cy Ed"]

    expect ask_to_disable(tab, "Ed") == told
    confirm(tab)
    expect disabled_count(tab) == 1
    expect [atlas, beacon].map(id => acme.names_on(id)) == ["Lena: Ann Bo Cy Di", "Lena: Ann Bo Cy"]

    for item in ["Change ed@example.com", "Enable"] { tab.click(item) }
    expect disabled_count(tab) == 0
    expect ask_to_disable(tab, "Ed") == "They're on no project."
  })
}

test "the question names the projects that will need a new lead, whatever the case of their letters" {
  play(() => {
    (acme, _, _) = Office.with_projects()
    tab = acme.dana.open_tab("/people")
    expect ask_to_disable(tab, "Fay") == "They're on no project."
    tab.click("Cancel")
    expect ask_to_disable(tab, "Lena")
      == "They'll leave no project. Atlas and Beacon will need a new lead."
    tab.click("Cancel")

    _ = acme.add_cedar()
    expect ask_to_disable(tab, "Lena")
      == "They'll leave Cedar. Atlas and Beacon will need a new lead."
    tab.click("Cancel")

    acme.dana.send(Server.projects.set_archived(acme.add_project("aurora"), true))
    expect ask_to_disable(tab, "Lena")
      == "They'll leave Cedar. Atlas, aurora, and Beacon will need a new lead."
  })
}

test "the question says where leaving waits for the close, and goes by the changes that are waiting" {
  play(() => {
    (acme, atlas, beacon) = Office.with_projects()
    (ed_id, fay_id) = (acme.id_of("Ed"), acme.id_of("Fay"))
    tab = acme.dana.open_tab("/people")
    waits = "A color is already in for Atlas, so they'll stay there until this week is closed."
    acme.reply(atlas, [:red])
    expect ask_to_disable(tab, "Ed")
      == "They'll leave Atlas and Beacon. {waits} No project will need a new lead."
    tab.click("Cancel")

    acme.set_team(atlas, ed_id, [fay_id])
    for (name, told) in [
      ("Ed", Text("They'll leave Beacon. Atlas will need a new lead.")),
      ("Fay", "They'll leave Atlas. No project will need a new lead."),
      ("Lena", "They'll leave Atlas. {waits} Beacon will need a new lead."),
    ] {
      expect ask_to_disable(tab, name) == told
      confirm(tab)
    }

    acme.close()
    expect [atlas, beacon].map(id => acme.names_on(id)) == ["Ed: ", "Lena: Ann Bo Cy"]
  })
}

const again = "Their projects have changed since you were asked, so they haven't been disabled yet."

test "a director is asked again if the question is no longer true, and only then" {
  delay = each(0s, 1m)
  play(() => {
    (acme, atlas, beacon) = Office.with_projects()
    (ed_id, fay_id) = (acme.id_of("Ed"), acme.id_of("Fay"))
    tab = acme.dana.open_tab("/people")
    expect ask_to_disable(tab, "Fay") == "They're on no project."
    acme.set_team(atlas, fay_id, acme.member_ids)
    acme.set_team(beacon, acme.lena_id, acme.member_ids[..3] + [ed_id, fay_id])
    wait(delay)
    confirm(tab)
    expect disabled_count(tab) == 0
    expect [atlas, beacon].map(id => acme.names_on(id))
      == ["Fay: Ann Bo Cy Di Ed", "Lena: Ann Bo Cy Ed Fay"]
    expect question(tab) == "{again} They'll leave Beacon. Atlas will need a new lead."
    confirm(tab)
    expect disabled_count(tab) == 1 and acme.names_on(beacon) == "Lena: Ann Bo Cy Ed"

    _ = ask_to_disable(tab, "Ed")
    acme.reply(atlas, [:green])
    confirm(tab)
    waits = "A color is already in for Atlas, so they'll stay there until this week is closed."
    expect question(tab)
      == "{again} They'll leave Atlas and Beacon. {waits} No project will need a new lead."
    acme.reply(atlas, [:green, :red])
    wait(delay)
    confirm(tab)
    expect disabled_count(tab) == 2 and tab.count(css("dialog")) == 0
  })
}

test "a double click doesn't answer the second question, and cancelling it changes nothing" {
  play(() => {
    (acme, _, beacon) = Office.with_projects()
    fay_id = acme.id_of("Fay")
    tab = acme.dana.open_tab("/people")
    _ = ask_to_disable(tab, "Fay")
    acme.set_team(beacon, acme.lena_id, [fay_id])
    tab.double_click(css("dialog button", text: "Disable"))
    expect question(tab) == "{again} They'll leave Beacon. No project will need a new lead."
    tab.click("Cancel")
    expect disabled_count(tab) == 0 and acme.names_on(beacon) == "Lena: Fay"
  })
}

type Meanwhile = joining | leaving | new_lead | first_color | close | rename | archive | new_project

fn carry_out(change: Meanwhile, acme: Office, atlas: Str, beacon: Str) {
  match change {
    :joining => acme.set_team(atlas, acme.lena_id, acme.member_ids + [acme.id_of("Fay")])
    :leaving => acme.set_team(beacon, acme.lena_id, [])
    :new_lead => acme.set_team(atlas, acme.id_of("Ed"), [acme.lena_id])
    :first_color => acme.declare(beacon, :green)
    :close => acme.close()
    :rename => acme.rename(beacon, "Bay")
    :archive => acme.dana.send(Server.projects.set_archived(beacon, true))
    :new_project => _ = acme.add_project("Cedar")
  }
}

test "whatever changes meanwhile, a confirmation acts just when a fresh question would be the same" {
  (change, name) = (each(Meanwhile.all), each("Lena", "Ed", "Fay"))
  play(() => {
    (acme, atlas, beacon) = Office.with_projects()
    acme.reply(atlas, [:red])
    tab = acme.dana.open_tab("/people")
    asked = ask_to_disable(tab, name)
    carry_out(change, acme, atlas, beacon)

    ids = [atlas, beacon]
    before = ids.map(id => acme.dana.send(Server.projects.settings(id)))
    fresh = ask_to_disable(signed_in("admin").open_tab("/people"), name)
    confirm(tab)
    if fresh != asked {
      expect disabled_count(tab) == 0 and question(tab) == "{again} {fresh}"
      expect ids.map(id => acme.dana.send(Server.projects.settings(id))) == before
      confirm(tab)
    }

    expect disabled_count(tab) == 1 and tab.count(css("dialog")) == 0
  })
}

test "an invitation is withdrawn once its person has been taken off their project" {
  play(() => {
    (acme, _, beacon) = Office.with_projects()
    regulars = acme.saved_setup(beacon).member_ids
    acme.set_team(beacon, acme.lena_id, regulars + [send_invitation(acme.dana, "Gus")])
    tab = acme.dana.open_tab("/people")
    for item in ["Change gus@example.com", "Withdraw invitation"] { tab.click(item) }
    expect tab.has_text(css("body"), "Take them off Beacon first.")
    expect tab.has_text(css("table"), "Gus")

    acme.set_team(beacon, acme.lena_id, regulars)
    for item in ["Change gus@example.com", "Withdraw invitation"] { tab.click(item) }
    expect not tab.has_text(css("table"), "Gus")
  })
}
