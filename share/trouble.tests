import ./history { history_of }

fn verdicts(lead: Str, team: Str) -> List<Verdict> {
  troubles_in(history_of(lead, team)).map(it => it.verdict)
}

test "trouble is a week in which the lead's color gets worse" {
  found = troubles_in(history_of("RGAA-RAG-R", "----------"))
  expect found.map(it => (it.week, it.color)) == [(2, :amber), (5, :red), (9, :red)]
  expect verdicts("", "").is_empty() and verdicts("GGG", "GAR").is_empty()
}

test "the team's head start runs from when it reached the color and stayed there" {
  expect verdicts("GGGGA", "AGRAA") == [:team_first(2)]
  expect verdicts("GGGAAR", "AAAARR") == [:team_first(3), :team_first(1)]
  expect verdicts("GGA", "AAG") == [:team_first(2)]
}

test "a warning isn't counted twice" {
  expect verdicts("GAGA", "AAAA") == [:team_first(1), :team_first(1)]
}

test "neither a quiet lead nor a thin week cuts a head start short" {
  expect verdicts("G--R", "GRRR") == [:team_first(2)]
  expect verdicts("GGGGR", "-R-RR") == [:team_first(3)]
}

test "a calendar week with no result adds nothing to a head start" {
  var history = history_of("GGGA", "GA-A")
  for edit closed in history { closed.week *= 4 }
  expect troubles_in(history)[0].verdict == :team_first(2)
}

test "with no warning, the team either turned with the lead or was behind" {
  expect verdicts("GA", each("GA", "GR")) == [:together]
  expect verdicts("GR", each("GG", "GA", "-A")) == [:lead_first]
}

test "there's no verdict if too few replied to tell" {
  expect verdicts("GA", each("G-", "-A", "--")) == [:unknown]
}

test "trouble and its verdicts go by declared colors alone" {
  expect verdicts("GG---R", "GGR-RG") == [:team_first(3)]
  expect verdicts("GG---R", "GAR-RG") == [:team_first(4)]
  expect verdicts("--A", "RRR").is_empty()
}

test "when the lead goes from green to red, the team gets the longer of its two head starts" {
  expect verdicts("GGGGGR", "AAAAAA") == [:team_first(5)]
  expect verdicts("GGGGGR", each("GGAARR", "GGA-AA")) == [:team_first(3)]
  expect verdicts("AAAAGR", "AAAAAA") == [:team_first(1)]
  expect verdicts("GGAAGR", "GGRRRR") == [:together, :team_first(3)]
  expect verdicts("GR", "AA") == [:team_first(1)]
  expect verdicts("G--R", "AAA-") == [:team_first(3)]
}

test "a jump to red with no warning of either color is judged as red" {
  expect verdicts("GGGGGR", "GGGGGA") == [:lead_first]
  expect verdicts("GGGGGR", "AAAAGR") == [:together]
}

test "a team's amber is no warning to a lead who has already said amber" {
  expect verdicts(each("AAAAAR", "A----R"), "AAAAAA") == [:lead_first]
}
