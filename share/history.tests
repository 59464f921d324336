// Reads "G", "A" or "R" as a color, and anything else as none.
pub fn color_of(letter: u8) -> Color? { Color.all.first_where(color => color.label[0] == letter) }

// Makes a history from week 0 on. Each text has a letter for each week.
pub fn history_of(lead: Str, team: Str) -> List<ClosedWeek> {
  List.filled_by(lead.size, i => ClosedWeek {
    week: i,
    lead: color_of(lead[i]),
    team: color_of(team[i]),
  })
}

test "a run counts back to the last week in which the lead wasn't more cheerful" {
  expect rosy_run([]) == 0
  expect rosy_run(history_of("GGA", "ARR")) == 3
  expect rosy_run(history_of("GGGAG", "AAAAA")) == 1
  expect rosy_run(history_of("GGR", "RRG")) == 0
}

test "a week with a color missing neither adds to a run nor ends it" {
  expect rosy_run(history_of("G-GGG", "RRR-R")) == 3
  expect rosy_run(history_of("GG-", "RRR")) == 2
  expect rosy_run(history_of("GG", "--")) == 0
}
