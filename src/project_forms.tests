import test_tabs { BrowserTab, css, role }
import server/scenarios
import ./account { signed_in }
import ./main { play }
import ./office { Office }
import ./setups { Setup }

with scenarios, test_tabs

pub fn pick(tab: BrowserTab, field: Str, name: Str) {
  tab.type(field, "{name}@")
  tab.click(role(:option, name: "{name} ({name.lower_ascii()}@example.com)"))
}

pub fn remove(tab: BrowserTab, name: Str) {
  tab.click("Remove: {name} ({name.lower_ascii()}@example.com)")
}

test "a director adds a project, and is told of each mistake on the way" {
  play(() => {
    tab = Office().dana.open_tab("/")
    tab.click("New project")
    tab.type("Name", "Atlas")
    pick(tab, "Members", "Bo")
    pick(tab, "Members", "Ann")
    tab.click("Add project")
    expect tab.is_visible("Choose a lead.")
    pick(tab, "Lead", "Bo")
    tab.click("Add project")
    expect tab.is_visible("The lead can't also be one of the members.")

    pick(tab, "Lead", "Lena")
    tab.click("Add project")
    expect tab.texts(css("h1")) == ["Atlas"]
    expect tab.texts(css(".people .name")) == ["Lena", "Bo", "Ann"]
  })
}

test "one director's edit doesn't undo another's" {
  play(() => {
    acme = Office()
    atlas = acme.add_project("Atlas")
    first = acme.dana.open_tab("/projects/{atlas}/edit")
    second = signed_in("admin").open_tab("/projects/{atlas}/edit")
    second.type("Goal", "Ship by June")
    pick(first, "Members", "Dana")
    first.click("Save")
    second.click("Save")
    expect second.address() == "/projects/{atlas}/edit"
    second.click("Save")

    saved = acme.saved_setup(atlas)
    expect saved.goal == "Ship by June" and saved.member_ids.size == 5
  })
}

test "a director archives a project and restores it, and its lead is offered neither" {
  play(() => {
    acme = Office()
    address = "/projects/{acme.add_project("Atlas")}"
    tab = acme.dana.open_tab(address)
    for button in ["Edit project", "Archive", "Archive it"] { tab.click(button) }
    expect tab.has_text(css("main"), "has been archived")
    for button in ["Edit project", "Restore"] { tab.click(button) }
    expect tab.address() == address and not tab.has_text(css("main"), "has been archived")
    expect not acme.lena.open_tab(address).is_visible("Edit project")
  })
}

test "a director is told that a change of team waits, and can alter it or take it back" {
  play(() => {
    acme = Office()
    atlas = acme.add_project("Atlas")
    acme.reply(atlas, [:amber])
    tab = acme.dana.open_tab("/projects/{atlas}/edit")
    expect tab.has_text(css(".alert"), "waits until this week is closed")
    pick(tab, "Lead", "Dana")
    tab.click("Save")
    notice = "A change of team waits until this week is closed."
    expect tab.texts(css(".change p")) == ["{notice} Led by Dana, with Ann, Bo, Cy, and Di."]
    expect tab.texts(css(".people .name")) == ["Lena", "Ann", "Bo", "Cy", "Di"]
    expect acme.lena.open_tab("/projects/{atlas}").count(css(".change")) == 0

    tab.click("This week")
    expect tab.is_visible("Change waiting")
    for link in ["Atlas", "Edit project"] { tab.click(link) }
    pick(tab, "Members", "Lena")
    tab.type("Goal", "Ship by June")
    tab.click("Save")
    expect tab.texts(css(".change p")) == ["{notice} Led by Dana, with Ann, Bo, Cy, Di, and Lena."]

    tab.click("Keep this week's team")
    expect tab.count(css(".change")) == 0
    tab.click("This week")
    expect not tab.is_visible("Change waiting")
    acme.close()
    expect acme.saved_setup(atlas) == Setup { ..acme.setup("Atlas"), goal: "Ship by June" }
  })
}

test "a disabled lead's project is saved by its form, and their replacement can't be taken back" {
  play(() => {
    (acme, atlas, _) = Office.with_projects()
    acme.reply(atlas, [:amber])
    acme.disable("Lena")
    tab = acme.dana.open_tab("/projects/{atlas}/edit")
    tab.type("Goal", "Ship by June")
    tab.click("Save")
    expect tab.texts(css("hgroup p")) == ["Ship by June"]

    tab.click("Edit project")
    pick(tab, "Lead", "Fay")
    for button in ["Save", "Keep this week's team"] { tab.click(button) }
    expect tab.has_text(css("body"), "Lena is disabled, so can't be made the lead.")
    acme.close()
    expect acme.names_on(atlas) == "Fay: Ann Bo Cy Di Ed"
  })
}

test "the form says why it refuses someone who was disabled after they were picked" {
  (field, reason) = each(("Lead", "made the lead"), ("Members", "added as a member"))
  play(() => {
    (acme, atlas, _) = Office.with_projects()
    tab = acme.dana.open_tab("/projects/{atlas}/edit")
    pick(tab, field, "Fay")
    acme.disable("Fay")
    tab.click("Save")
    expect tab.is_visible("Fay is disabled, so can't be {reason}.")
    expect acme.names_on(atlas) == "Lena: Ann Bo Cy Di Ed"
  })
}

test "a form that was opened before a member was disabled doesn't put them back" {
  play(() => {
    (acme, atlas, _) = Office.with_projects()
    tab = acme.dana.open_tab("/projects/{atlas}/edit")
    tab.type("Goal", "Ship by June")
    acme.disable("Ed")
    acme.enable("Ed")
    tab.click("Save")
    expect tab.address() == "/projects/{atlas}/edit"
    tab.click("Save")
    expect tab.texts(css("hgroup p")) == ["Ship by June"]
    expect tab.texts(css(".people .name")) == ["Lena", "Ann", "Bo", "Cy", "Di"]
  })
}

test "a director is told that archiving waits, and takes back just that, on either screen" {
  uses_form = each(false, true)
  play(() => {
    acme = Office()
    atlas = acme.add_project("Atlas")
    acme.declare(atlas, :green)
    acme.set_team(atlas, acme.lena_id, [])
    tab = acme.dana.open_tab("/projects/{atlas}/edit")
    tab.click("Archive")
    expect tab.has_text(css("dialog"), "stays on the board until this week's result is recorded")
    tab.click("Archive it")
    expect tab.is_visible("Archiving waits until this week is closed.")

    if uses_form { tab.click("Edit project") }
    tab.click("Keep it active")
    expect tab.texts(css(".change p"))
      == ["A change of team waits until this week is closed. Led by Lena, with no members."]
  })
}

test "the form offers neither the lead nor someone who is disabled, and warns of a small team" {
  play(() => {
    (acme, _, beacon) = Office.with_projects()
    acme.disable("Fay")
    tab = acme.dana.open_tab("/projects/{beacon}/edit")
    tab.type("Members", "example")
    expect tab.texts(role(:option)).map(it => Text(it.cut(' ').0)) == ["Admin", "Dana", "Di"]

    warning = "With fewer than 4 members, the team's answer can't be shown."
    expect not tab.is_visible(warning)
    remove(tab, "Ed")
    expect tab.is_visible(warning)
  })
}
