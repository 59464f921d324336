import test_tabs { BrowserTab, css }
import server/scenarios { becomes_true, wait }
import ../share/colors { Color }
import ./main { play }
import ./office { Office }
import ./people { invited }

with scenarios, test_tabs

fn pick(tab: BrowserTab, color: Color) { tab.click(css(".tile[data-color={color.name}] input")) }

test "a member replies, changes their mind, and is never shown their color" {
  play(() => {
    acme = Office()
    atlas = acme.add_project("Atlas")
    acme.reply(atlas, [:red, :green])
    tab = acme.members[3].open_tab("/")
    expect tab.is_visible("We still need your color for Atlas.")
      and tab.texts(css(".waiting")) == ["1"]
    tab.click("Check in now")
    tab.click("Seal my reply")
    expect tab.count(css(".field-error")) == 1

    pick(tab, :green)
    tab.click("Seal my reply")
    expect tab.is_visible("Your reply is sealed.") and tab.count(css("main [data-color]")) == 0
    expect tab.texts(css(".meter")) == ["3 of 4, needs 1 more"] and tab.count(css(".filled")) == 3
    expect tab.count(css(".waiting")) == 0

    tab.click("Replace it")
    expect tab.count(css("input:checked")) == 0
    pick(tab, :amber)
    tab.click("Seal my reply")
    expect tab.is_visible("Your reply is sealed.")
    acme.reply(atlas, [:red, :green, :green])
    acme.close()
    expect acme.history(atlas)[0].team == :amber
  })
}

test "a color or a worry that was picked isn't kept on the device" {
  play(() => {
    acme = Office()
    _ = acme.add_project("Atlas")
    tab = acme.members[0].open_tab("/check-in")
    pick(tab, :amber)
    tab.click("Staffing")
    tab.set_network(:offline)
    tab.click("Seal my reply")
    wait(each(1s, 1m))
    for area in test_tabs.TabStorageArea.all { expect tab.stored_keys(area).is_empty() }
  })
}

test "a reply counts once, whatever the network does" {
  play(() => {
    acme = Office()
    _ = acme.add_project("Atlas")
    tab = acme.members[0].open_tab("/check-in")
    pick(tab, :red)
    tab.set_network(each(:lost_request(1), :lost_reply(1), :repeat(5s)))
    tab.click("Seal my reply")
    wait(45s)
    expect tab.is_visible("Your reply is sealed.")
    expect tab.texts(css(".meter")) == ["1 of 4, needs 3 more"]
  })
}

test "a member whose reply is overtaken by the close is told that it wasn't counted" {
  play(() => {
    acme = Office()
    _ = acme.add_project("Atlas")
    tab = acme.members[0].open_tab("/check-in")
    pick(tab, :red)
    tab.set_network(:late_request(2s))
    tab.click("Seal my reply")
    acme.close()
    expect becomes_true(10s, () => tab.is_visible("Week of Mar 8, 2027"))
    expect tab.has_text(css("body"), "That week has been closed, so your color wasn't counted.")
    expect tab.texts(css(".meter")) == ["0 of 4, needs 4 more"]
    expect tab.count(css("input:checked")) == 0
  })
}

test "a lead declares and updates a color, and starts afresh the next week" {
  play(() => {
    acme = Office()
    atlas = acme.add_project("Atlas")
    tab = acme.lena.open_tab("/check-in")
    tab.click("Declare")
    expect tab.is_visible("Choose a color.")
    pick(tab, :green)
    tab.click("Declare")
    expect tab.has_text(css("main"), "You've declared green.")
    pick(tab, :amber)
    tab.type("Note (optional)", "The vendor is late.")
    tab.click("Update")

    acme.close()
    expect becomes_true(15s, () => tab.is_visible("Declare"))
    expect tab.value("Note (optional)") == "" and tab.count(css("input:checked")) == 0
    tab.visit("/projects/{atlas}")
    expect tab.texts(css(".latest .color-label")) == ["Amber", "Too few replies"]
    expect tab.is_visible("The lead's note: “The vendor is late.”")
  })
}

test "a member's check-in names that week's members, and not those who are waiting to join" {
  play(() => {
    acme = Office()
    (atlas, (_, pa_id)) = (acme.add_project("Atlas"), invited("Pa"))
    (tab, pooled) = (acme.members[0].open_tab("/check-in"), "whose replies are pooled:")
    expect tab.has_text(css(".pool"), "{pooled} Ann, Bo, Cy, and Di.")
    acme.reply(atlas, [:amber])
    acme.set_team(atlas, acme.lena_id, [acme.member_ids[0], pa_id])
    tab.reload()
    expect tab.has_text(css(".pool"), "{pooled} Ann, Bo, Cy, and Di.")
    acme.close()
    tab.reload()
    expect tab.has_text(css(".pool"), "{pooled} Ann and Pa.")
  })
}

test "a member ticks up to two worries and is never shown them, and a lead has none to tick" {
  play(() => {
    acme = Office()
    _ = acme.add_project("Atlas")
    tab = acme.members[0].open_tab("/check-in")
    expect tab.texts(css(".ticks label"))
      == ["Schedule", "Scope", "Quality", "Staffing", "Dependencies", "Direction"]
    pick(tab, :green)
    for label in ["Scope", "Staffing", "Direction"] { tab.click(label) }
    tab.click("Seal my reply")
    expect tab.is_visible("Tick at most two different worries.")
    expect tab.texts(css(".meter")) == ["0 of 4, needs 4 more"]

    tab.click("Scope")
    tab.click("Seal my reply")
    expect tab.is_visible("Your reply is sealed.") and not tab.screen().contains("Staffing")
    tab.click("Replace it")
    expect tab.count(css("input:checked")) == 0
    expect acme.lena.open_tab("/check-in").count(css("input[type=checkbox]")) == 0
  })
}
