import test_tabs { css }
import server/scenarios
import ./main { play }
import ./office { Office }

with scenarios, test_tabs

test "past trouble is counted and charted, with each bar in proportion" {
  play(() => {
    var acme = Office()
    (atlas, beacon) = (acme.add_project("Atlas"), acme.add_project("Beacon"))
    expect acme.lena.open_tab("/hindsight").is_visible("No lead's color has got worse yet.")
    acme.play_weeks([(atlas, "GGGGRGA", "RRRRRAA"), (beacon, "GARGGAG", "GGAGGAG")])

    tab = acme.dana.open_tab("/hindsight")
    expect tab.texts(css(".stats dt")) == ["Team first", "Same week", "Lead first", "Can't tell"]
    expect tab.texts(css(".stats dd")) == ["2", "2.5 weeks early on average", "1", "2", "0"]
    expect tab.texts(css("tbody tr > *")).chunks(4).map(row => row.join(" | ")) == [
      "Atlas | Apr 12, 2027 | Amber | 1 week early",
      "Beacon | Apr 5, 2027 | Amber | Same week",
      "Atlas | Mar 29, 2027 | Red | 4 weeks early",
      "Beacon | Mar 15, 2027 | Red | Lead first",
      "Beacon | Mar 8, 2027 | Amber | Lead first",
    ]
    expect tab.attribute(css(".bar[data-color=amber]"), "style") == "width: 25%;"
    expect tab.attribute(css(".bar[data-color=red]"), "style") == "width: 100%;"
  })
}

test "a lead who goes from green to red doesn't take the credit for the team's amber" {
  play(() => {
    var acme = Office()
    atlas = acme.add_project("Atlas")
    acme.play_weeks([(atlas, "GGGGGR", "AAAAAA")])

    tab = acme.dana.open_tab("/hindsight")
    expect tab.texts(css("tbody tr > *")) == ["Atlas", "Apr 5, 2027", "Red", "5 weeks early"]
    tab.click("Atlas")
    expect tab.is_visible("The team saw trouble first in 1 of 1 case.")
    expect tab.texts(css(".flag[data-color=red] text")) == ["5 weeks early"]
  })
}
