// Scenes in which a director takes back a change of team, some of whose people are disabled.
import test_tabs { BrowserTab, css }
import server/scenarios { wait }
import ./earlier_releases { disable_as_before }
import ./main { play }
import ./office { Office }

with scenarios, test_tabs

const keep = "Keep this week's team"

// Returns what the project's page says of the team that's waiting.
fn waiting_team(tab: BrowserTab) -> Text {
  [notice] = tab.texts(css(".change p")) else panic("one change should be waiting")
  notice.strip_prefix("A change of team waits until this week is closed. ") else never
}

test "taking back a change of team doesn't bring back a disabled member" {
  play(() => {
    (acme, atlas, _) = Office.with_projects()
    acme.reply(atlas, [:amber])
    acme.set_team(atlas, acme.lena_id, acme.member_ids[1..] + [acme.id_of("Fay")])
    acme.disable("Ed")
    tab = acme.dana.open_tab("/projects/{atlas}")
    reason = "Ed is disabled, so can't stay on as a member."
    expect waiting_team(tab) == "Led by Lena, with Bo, Cy, Di, and Fay. {reason}"

    tab.click(keep)
    expect waiting_team(tab) == "Led by Lena, with Ann, Bo, Cy, and Di. {reason}"
    expect not tab.is_visible(keep)
    expect acme.set_team(atlas, acme.lena_id, acme.member_ids) fails e
      and e.message == "Ed is disabled, so can't be added as a member."
    acme.close()
    expect acme.names_on(atlas) == "Lena: Ann Bo Cy Di"
  })
}

test "a disabled member's leaving can be taken back once they're enabled" {
  play(() => {
    (acme, atlas, beacon) = Office.with_projects()
    acme.reply(atlas, [:amber])
    acme.disable("Ed")
    (tab, next) =
      (acme.dana.open_tab("/projects/{atlas}"), "Led by Lena, with Ann, Bo, Cy, and Di.")
    expect waiting_team(tab) == "{next} Ed is disabled, so can't stay on as a member."
    expect not tab.is_visible(keep)

    acme.enable("Ed")
    wait(5s)
    expect waiting_team(tab) == next
    tab.click(keep)
    acme.close()
    expect [atlas, beacon].map(id => acme.names_on(id))
      == ["Lena: Ann Bo Cy Di Ed", "Lena: Ann Bo Cy"]
  })
}

test "a member who was disabled after they were taken off stays off when the lead is put back" {
  play(() => {
    (acme, _, beacon) = Office.with_projects()
    acme.reply(beacon, [:amber])
    acme.set_team(beacon, acme.id_of("Fay"), ["Ann", "Di"].map(name => acme.id_of(name)))
    acme.disable("Bo")
    tab = acme.dana.open_tab("/projects/{beacon}")
    reason = "Bo is disabled, so can't stay on as a member."
    expect waiting_team(tab) == "Led by Fay, with Ann and Di. {reason}"

    tab.click(keep)
    expect waiting_team(tab) == "Led by Lena, with Ann, Cy, and Ed. {reason}"
    expect not tab.is_visible(keep)
  })
}

test "disabled members are named in the order that they joined, even one who is due to lead" {
  play(() => {
    (acme, atlas, _) = Office.with_projects()
    acme.set_team(atlas, acme.lena_id, acme.member_ids.reversed())
    acme.reply(atlas, [:amber])
    acme.set_team(atlas, acme.id_of("Ed"), acme.member_ids[..4])
    for name in ["Ed", "Bo"] { acme.disable(name) }
    reason = "is disabled, so can't stay on as a member."
    expect waiting_team(acme.dana.open_tab("/projects/{atlas}"))
      == "Led by Ed, with Ann, Cy, and Di. Bo {reason} Ed {reason}"
  })
}

test "a member whom an earlier release disabled is kept, if the change didn't take them off" {
  play(() => {
    (acme, atlas, _) = Office.with_projects()
    disable_as_before(acme.id_of("Ed"))
    acme.reply(atlas, [:amber])
    acme.set_team(atlas, acme.lena_id, acme.member_ids[1..])
    tab = acme.dana.open_tab("/projects/{atlas}")
    expect waiting_team(tab) == "Led by Lena, with Bo, Cy, Di, and Ed."
    tab.click(keep)
    expect tab.count(css(".change")) == 0
  })
}

test "a change isn't taken back if the project was saved again after it was shown" {
  play(() => {
    (acme, atlas, _) = Office.with_projects()
    acme.reply(atlas, [:amber])
    acme.set_team(atlas, acme.lena_id, acme.member_ids[..1])
    tab = acme.dana.open_tab("/projects/{atlas}")
    tab.set_network(:late_request(2s), only: "projects/update")
    tab.click(keep)
    acme.set_team(atlas, acme.lena_id, acme.member_ids[..2])
    wait(10s)
    expect waiting_team(tab) == "Led by Lena, with Ann and Bo."
  })
}
