// Follows "Your first week" in README.md, press by press. Change the two together.
import test_tabs { css, open_tab }
import server/scenarios { checkpoint }
import ./account { mailed_code, sign_in_by_form }
import ./main { play }
import ./project_forms { pick }

with scenarios, test_tabs

const colors_sent: [(Str, Str)] = [
  ("Lena", "green"), ("Ann", "green"), ("Bo", "amber"), ("Cy", "red"), ("Di", "red"),
]

test "the README's first week ends with the board that it describes" {
  set_time_limit(2m)
  play(() => {
    (admin, since) = (open_tab("/"), checkpoint())
    sign_in_by_form(admin, "admin", "a-password")
    for target in ["People", "Invite someone"] { admin.click(target) }
    for (name, _) in colors_sent {
      admin.type("Their name", name)
      admin.type("Their email", "{name.lower_ascii()}@example.com")
      admin.click("Invite")
    }

    for target in ["Done", "Board", "New project"] { admin.click(target) }
    admin.type("Name", "Atlas")
    pick(admin, "Lead", "Lena")
    for (name, _) in colors_sent[1..] { pick(admin, "Members", name) }
    admin.click("Add project")

    for (name, color) in colors_sent {
      tab = open_tab("/reset#{mailed_code(name, since)}", browser: "private")
      tab.type("Password", "a-password")
      for target in ["Set password", "Sign in with it"] { tab.click(target) }
      sign_in_by_form(tab, name, "a-password")
      tab.click("Check in")
      tab.click(css(".tile[data-color={color}] input"))
      if color == "red" { tab.click("Staffing") }
      tab.click(if name == "Lena" { "Declare" } else { "Seal my reply" })
      tab.close()
    }

    admin.click("This week")
    expect admin.texts(css(".meter")) == ["4 of 4"]
    for target in ["Close the week", "Close and reveal"] { admin.click(target) }
    expect admin.texts(css(".rank, .title a, .streaks li, .run, td .color-label"))
      == ["1", "Atlas", "Staffing, 1 week", "1 week", "Green", "Red"]
  })
}
