import test_tabs { css }
import server/scenarios { wait }
import ./account { signed_in }
import ./main { play }
import ./office { Office, first_week }

with scenarios, test_tabs

test "a director sees the turnout, is warned of what's missing, and closes the week" {
  play(() => {
    acme = Office()
    ids = ["Atlas", "Beacon", "Comet"].map(name => acme.add_project(name))
    acme.reply(ids[0], [:red, :red, :green, :amber])
    acme.reply(ids[1], [:red, :red, :red])
    acme.declare(ids[0], :green)
    acme.declare(ids[2], :green)
    (tab, members_tab) = (acme.dana.open_tab("/"), acme.members[0].open_tab("/"))

    tab.click("This week")
    expect tab.texts(css(".stats dd")) == ["2 of 3", "1 of 3", "7 of 12"]
    expect tab.texts(css("td:nth-child(3)")) == ["Sealed", "Not yet", "Sealed"]
    expect tab.texts(css(".meter")) == ["4 of 4", "3 of 4, needs 1 more", "0 of 4, needs 4 more"]

    tab.click("Close the week")
    expect tab.has_text(
      css("dialog"),
      "Too few have replied for Beacon and Comet. No color has been declared for Beacon.",
    )
    expect not tab.has_text(css("dialog"), "hasn't begun")
    tab.set_network(each(:ok, :lost_reply(1)))
    tab.click("Close and reveal")
    wait(45s)
    expect acme.week() == first_week + 1
    expect tab.texts(css(".run")) == ["1 week", "–", "–"]
    expect members_tab.texts(css(".run")) == ["1 week", "–", "–"]
  })
}

test "a director who is still deciding when another closes the week doesn't close the next" {
  play(() => {
    acme = Office()
    _ = acme.add_project("Atlas")
    tab = signed_in("admin").open_tab("/week")
    tab.click("Close the week")
    acme.close()
    wait(15s)
    tab.click("Close and reveal")
    expect tab.has_text(css("body"), "That week has already been closed.")
    expect acme.week() == first_week + 1

    tab.click("Close the week")
    expect tab.has_text(css("dialog"), "That week hasn't begun yet.")
  })
}

test "the turnout counts someone who replied and is due to leave at the close" {
  play(() => {
    acme = Office()
    atlas = acme.add_project("Atlas")
    acme.reply(atlas, [:red, :red, :red, :red])
    acme.set_team(atlas, acme.lena_id, acme.member_ids[1..])
    tab = acme.dana.open_tab("/week")
    expect tab.texts(css(".meter")) == ["4 of 4"]
    expect tab.texts(css(".stats dd")) == ["0 of 1", "1 of 1", "4 of 4"]
  })
}

test "a lead who has been disabled can't declare, so their color is still awaited" {
  play(() => {
    (acme, atlas, _) = Office.with_projects()
    acme.disable("Lena")
    expect acme.declare(atlas, :green) fails e and e.kind is :signed_out
    expect acme.dana.open_tab("/week").texts(css("td:nth-child(3)")) == ["Not yet", "Not yet"]
  })
}

test "a lead isn't offered the screen, and a director with no projects has nothing to close" {
  play(() => {
    acme = Office()
    expect not acme.lena.open_tab("/").is_visible("This week")
    expect not acme.dana.open_tab("/week").is_visible("Close the week")
  })
}

test "a director is told from when a week can be closed, and is refused until then" {
  play(() => {
    acme = Office()
    _ = acme.add_project("Atlas")
    acme.close()
    tab = acme.dana.open_tab("/week")
    expect tab.is_visible("It can be closed from Monday, Mar 8, 2027, 00:00 UTC.")
    for button in ["Close the week", "Close and reveal"] { tab.click(button) }
    expect tab.has_text(css("body"), "That week hasn't begun.")
    expect acme.week() == first_week + 1
  })
}
