// The order of the board.
import fields
import unicode
import ./history { ClosedWeek }

// A project as the board lists it. `recent` is the end of its history, and `run` is from all of it.
pub data Standing { key id: Text, name: Text, lead_name: Text, run: Int, recent: List<ClosedWeek> }

pub Standing is fields.Fields

// Puts the longest run first. Ties go to the wider gap in the latest result, and then by name.
pub fn ranked(standings: [Standing]) -> List<Standing> {
  claim is_permutation(result, standings)
  claim every i in 1..result.size { result[i - 1].run >= result[i].run }

  standings.sorted_by(it => (-it.run, -it.latest_gap(), unicode.lower(it.name)))
}

fn Standing.latest_gap(self) -> Int { @recent.last()?.gap() else 0 }

// Equal runs share a rank, and a project with no run has none.
pub fn Standing.rank_among(self, standings: [Standing]) -> Int? {
  if @run == 0 { none } else { 1 + standings.count(other => other.run > @run) }
}
