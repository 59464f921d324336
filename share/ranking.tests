import ./history { history_of }

fn standing(name: Str, run: Int, lead: Str, team: Str) -> Standing {
  Standing { id: name, name, lead_name: "", run, recent: history_of(lead, team) }
}

test "projects go by run, then by their latest gap, then by name, and equal runs share a rank" {
  board = ranked([
    standing("New", 0, "", ""),
    standing("Zinc", 2, "G", "A"),
    standing("Short", 1, "G", "R"),
    standing("iris", 2, "A", "R"),
    standing("Wide", 2, "G", "R"),
    standing("Long", 5, "G", "A"),
  ])
  expect board.map(it => "{it.rank_among(board) else 0} {it.name}")
    == ["1 Long", "2 Wide", "2 iris", "2 Zinc", "5 Short", "0 New"]
}

test "a carried color counts toward the latest gap" {
  board = ranked([standing("Narrow", 2, "GG", "AA"), standing("Quiet", 2, "G-", "AR")])
  expect board.map(it => it.name) == ["Quiet", "Narrow"]
}
