// Reads "G", "A" or "R" as a color, and anything else as none.
pub fn color_of(letter: u8) -> Color? { Color.all.first_where(color => color.label[0] == letter) }

// Makes a history from week 0 on. Each text has a letter for each week.
pub fn history_of(lead: Str, team: Str) -> List<ClosedWeek> {
  var history = List.filled_by(lead.size, i => ClosedWeek {
    week: i,
    lead: color_of(lead[i]),
    team: color_of(team[i]),
  })

  carry_over(edit history)
  history
}

test "a run counts back to the last week in which the lead wasn't more cheerful" {
  expect rosy_run([]) == 0
  expect rosy_run(history_of("GGA", "ARR")) == 3
  expect rosy_run(history_of("GGGAG", "AAAAA")) == 1
  expect rosy_run(history_of("GGR", "RRG")) == 0
}

test "a carried color adds to a run or ends it, as a declared one does" {
  expect rosy_run(history_of("G-GGG", "RRR-R")) == 4
  expect rosy_run(history_of("GG-", "RRR")) == 3
  expect rosy_run(history_of("GR-", "RRR")) == 0
  expect rosy_run(history_of("GG----", "GAR-RG")) == 0
}

test "a week with too few replies, or before the first declaration, doesn't add to a run or end it" {
  expect rosy_run(history_of("GGG", "R-R")) == 2
  expect rosy_run(history_of("GG", "--")) == 0
  expect rosy_run(history_of("--", "RR")) == 0
  expect rosy_run(history_of("--A", "RRR")) == 1
}
