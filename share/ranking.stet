// The order of the board.
import fields
import ./history { ClosedWeek }
import ./project_names { sort_key }
import ./streaks { Streak }

// A project as the board lists it. `recent` is the end of its history, and `run` and `streaks` are
// from all of it.
pub data Standing {
  key id: Text,
  name: Text,
  lead_name: Text,
  run: Int,
  recent: List<ClosedWeek>,
  streaks: List<Streak> = [],
  needs_follow_up: Bool = false,
}

pub Standing is fields.Fields

// Puts the longest run first. Ties go to the wider gap in the latest result, and then by name.
pub fn ranked(standings: [Standing]) -> List<Standing> {
  claim is_permutation(result, standings)
  claim is_in_order(result)

  standings.sorted_by(it => (-it.run, -it.latest_gap(), sort_key(it.name)))
}

fn Standing.latest_gap(self) -> Int { @recent.last()?.gap() else 0 }

pub spec fn is_in_order(board: [Standing]) -> Bool {
  every i in 1..board.size { may_precede(board[i - 1], board[i]) }
}

spec fn may_precede(upper: Standing, lower: Standing) -> Bool {
  if upper.run != lower.run { return upper.run > lower.run }
  if defined_gap(upper) != defined_gap(lower) { return defined_gap(upper) > defined_gap(lower) }
  sort_key(upper.name) <= sort_key(lower.name)
}

spec fn defined_gap(standing: Standing) -> Int {
  latest = standing.recent.last() else return 0
  official = latest.lead else latest.carried
  if (official, latest.team) is (some(lead), some(team)) { Int(team) - Int(lead) } else { 0 }
}

// Equal runs share a rank, and a project with no run has none.
pub fn Standing.rank_among(self, standings: [Standing]) -> Int? {
  claim (result is none) == (@run == 0)

  if @run == 0 { none } else { 1 + standings.count(other => other.run > @run) }
}

// A project's rank is the place on the board of the first one that has the same run.
pub proof fn rank_is_a_place(board: [Standing], shown: Standing, first: Int) {
  require is_in_order(board), shown.run != 0
  require board.find_where(it => it.run == shown.run) == first

  claim shown.rank_among(board) == first + 1
}

// No project is ranked level with one that has a shorter run, or below it.
pub proof fn longer_run_ranks_higher(board: [Standing], longer: Standing, shorter: Standing) {
  require board.has(longer), longer.run > shorter.run > 0

  claim longer.rank_among(board) is some(high)
    and shorter.rank_among(board) is some(low)
    and high < low
}
