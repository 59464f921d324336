import test_tabs { BrowserTab, css }
import server/scenarios
import ./account { joined }
import ./main { play }
import ./office { Office, first_week, skip_to, start_of }

with scenarios, test_tabs

fn open_project(lead: Str, team: Str) -> BrowserTab {
  var acme = Office()
  acme.play_weeks([(acme.add_project("Atlas"), lead, team)])
  tab = acme.members[0].open_tab("/")
  tab.click("Atlas")
  tab
}

// Reads one attribute of each `tag` in a group of the chart.
fn drawn(tab: BrowserTab, group: Str, tag: Str, attribute: Str) -> List<Text> {
  List.filled_by(tab.count(css("{group} {tag}")), i => {
    tab.attribute(css("{group} {tag}:nth-of-type({i + 1})"), attribute) else never
  })
}

test "the chart draws each color in its row and week, and breaks where one is missing" {
  play(() => {
    tab = open_project("GGGGR", "GR-RR")

    // The five columns are centered at 10% to 90%. Green's row is at 32, and red's at 160.
    expect drawn(tab, "g.lead", "circle", "cy") == ["24", "24", "24", "24", "152"]
    expect drawn(tab, "g.team", "circle", "cy") == ["40", "168", "168", "168"]
    expect drawn(tab, "g.team", "circle", "cx") == ["10%", "30%", "70%", "90%"]
    expect drawn(tab, "g.team", "line", "x2") == ["30%", "90%"]
    expect drawn(tab, "g.lead", "line", "y2") == ["24", "24", "24", "152"]
    expect drawn(tab, "figure svg", "rect", "height") == ["128", "128"]
    expect drawn(tab, "figure svg", "rect", "x") == ["20%", "60%"]
    expect tab.texts(css("text.date")) == ["Mar 1", "Mar 8", "Mar 15", "Mar 22", "Mar 29"]

    expect tab.attribute(css(".head-start"), "x1") == "30%"
    expect tab.attribute(css(".head-start"), "x2") == "90%"
    expect tab.texts(css(".flag text")) == ["3 weeks early"]
  })
}

test "the chart and the table say who saw each trouble first" {
  play(() => {
    tab = open_project("GARGAGA", "AARGGG-")
    expect tab.texts(css(".flag text")) == ["1 week early", "Same week", "Lead first", "Can't tell"]
    expect tab.is_visible(
      "The team saw trouble first in 1 of 3 cases. In 1 more, too few replied to tell."
    )
    expect tab.texts(css("tbody tr:first-child > *"))
      == ["Apr 12, 2027", "Amber", "Too few replies", "3 of 4", "", "Can't tell", "", ""]
    expect tab.texts(css("tbody tr:nth-child(6) > *"))
      == ["Mar 8, 2027", "Amber", "Amber", "4 of 4", "", "Team, 1 week early", "", ""]
  })
}

test "the chart says when there's no trouble, or too few replied to judge any" {
  (lead, team, caption) = each(
    ("G", "G", "No trouble has been declared yet."),
    ("GA", "G-", "Too few replied to tell who saw the trouble first."),
  )
  play(() => {
    expect open_project(lead, team).texts(css("figcaption p")) == [caption]
  })
}

test "the headline says how the lead and the team stand" {
  (lead, team, headline) = each(
    ("GG", "AR", "The lead has been more cheerful for 2 weeks running."),
    ("GG", "GA", "The lead is more cheerful than the team."),
    ("GA", "AA", "The lead and the team agree."),
    ("GR", "AA", "The lead is more worried than the team."),
    ("G-", "AA", "The lead has been more cheerful for 2 weeks running."),
    ("GG", "A-", "A color is missing, so the run stays at 1 week."),
    ("GG", "G-", "A color is missing, so there's nothing to compare."),
  )
  play(() => {
    expect open_project(lead, team).texts(css(".latest h2")) == [headline]
  })
}

test "the slice has the lead's color outside and the team's inside" {
  play(() => {
    tab = open_project("RG", "GA")
    expect tab.attribute(css(".latest .rind"), "data-color") == "green"
    expect tab.attribute(css(".latest .flesh"), "data-color") == "amber"
  })
}

test "a new project's page lists its people, and a stranger can't open it" {
  play(() => {
    acme = Office()
    address = "/projects/{acme.add_project("Atlas")}"
    expect acme.lena.open_tab(address).texts(css(".people .name"))
      == ["Lena", "Ann", "Bo", "Cy", "Di"]
    expect joined("mal")
      .open_tab(address)
      .is_visible("That project doesn't exist, or you aren't on it.")
  })
}

test "a long link in the lead's note doesn't push the result off a phone" {
  set_time_limit(2m)
  play(() => {
    acme = Office()
    atlas = acme.add_project("Atlas")
    acme.declare(atlas, :red, "See https://example.com/{"x".repeat(80)}")
    acme.close()
    tab = acme.lena.open_tab("/projects/{atlas}")
    tab.resize(390, 800)
    expect not tab.overflows_horizontally(css("main"))
  })
}

test "each week of the history names the people who were asked that week, on request" {
  play(() => {
    acme = Office()
    atlas = acme.add_project("Atlas")
    acme.reply(atlas, [:red])
    acme.set_team(atlas, acme.member_ids[0], acme.member_ids[2..])
    for _ in 0..2 { acme.close() }
    tab = acme.dana.open_tab("/projects/{atlas}")
    expect not tab.has_text(css("table"), "Led by")
    for (day, roster) in [
      (8, "Led by Ann, with Cy and Di."),
      (1, "Led by Lena, with Ann, Bo, Cy, and Di."),
    ] {
      tab.click("Who was asked in the week of Mar {day}, 2027")
      expect tab.texts(css(".roster p")) == [roster]
      tab.press("escape")
    }
  })
}

test "a close that's four weeks late adds nothing to a head start" {
  play(() => {
    var acme = Office()
    atlas = acme.add_project("Atlas")
    acme.declare(atlas, :green)
    acme.reply(atlas, [:red, :red, :red, :red])
    skip_to(start_of(first_week + 4))
    acme.close()
    acme.play_weeks([(atlas, "A", "R")])

    tab = acme.dana.open_tab("/projects/{atlas}")
    expect tab.texts(css("text.date")) == ["Mar 1", "Mar 29"]
    expect tab.texts(css(".flag text")) == ["1 week early"]
    expect ["x1", "x2"].map(end => tab.attribute(css(".head-start"), end) else "") == ["25%", "75%"]
    tab.click("Hindsight")
    expect tab.texts(css(".head-start")) == ["1 week early"]
    tab.click("Board")
    expect tab.texts(css(".run")) == ["2 weeks"]
  })
}

test "a carried color is marked wherever it's shown, and has no note" {
  play(() => {
    var acme = Office()
    atlas = acme.add_project("Atlas")
    acme.declare(atlas, :amber, "The vendor is late.")
    acme.play_weeks([(atlas, "--", "AR")])
    tab = acme.lena.open_tab("/projects/{atlas}")
    expect tab.texts(css(".latest .color-label")) == ["Amber, carried over", "Red"]
    expect tab.attribute(css(".latest .rind.carried"), "data-color") == "amber"
    expect not tab.has_text(css(".latest"), "vendor")
    expect drawn(tab, "g.lead", "circle", "cy") == ["88", "88"]
    expect tab.attribute(css("circle.carried"), "cx") == "75%"
    expect drawn(tab, "figure svg", "rect", "x") == ["50%"]
    expect tab.texts(css("tbody tr > :nth-child(2)")) == ["Amber, carried over", "Amber"]
    expect tab.texts(css("tbody tr > :last-child")) == ["", "The vendor is late."]
  })
}

test "on a phone, the chart cuts no label, and says so if it has earlier weeks" {
  set_time_limit(2m)
  play(() => {
    var acme = Office()
    atlas = acme.add_project("Atlas")
    acme.play_weeks([(atlas, "G", "A")])

    // Each week moves the flag a column nearer the edge. Four columns fit.
    for week_count in 2..=5 {
      acme.play_weeks([(atlas, "A", "A")])
      tab = acme.lena.open_tab("/projects/{atlas}")
      for width in [375, 390, 1200] {
        tab.resize(width, 800)
        (label, frame) = (tab.bounding_box(css(".flag text")), tab.bounding_box(css(".scroller")))
        expect frame.x <= label.x and label.x + label.width <= frame.x + frame.width
        has_hint = tab.bounding_boxes(css(".earlier p")).any(it => it.height > 0.0)
        expect has_hint == (week_count == 5 and width < 1200)
        expect has_hint == tab.overflows_horizontally(css(".scroller"))
      }

      tab.close()
    }
  })
}
