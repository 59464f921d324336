// These tests break each rule on purpose. The mutations never do, so nothing else would notice if a
// rule were weakened or removed.

const director = Role.director.rank()

// Lena leads Atlas, and Ann and Bo are its members.
fn atlas() -> Project {
  Project { name: "Atlas", goal: "", lead_id: "lena", member_ids: ["ann", "bo"] }
}

fn sample_state() -> State {
  var sample = State {}
  sample.projects.insert("atlas", atlas())
  sample
}

// Returns whether the rules let `user_id` make this edit to the sample.
fn is_allowed(user_id: Str, role: Int = 0, make_edit: fn(edit State)) -> Bool {
  before = sample_state()
  var after = copy before, tx = saved_state.fake_tx(user_id, Moment.epoch(), role)
  make_edit(edit after)
  saved_state.run_rules(before, after, edit tx)
  tx.broken_rule is none
}

test "only a director sets someone else's name" {
  expect is_allowed("ann", db => db.names.put("ann", "Ann"))
  expect not is_allowed("bo", db => db.names.put("ann", "Ann"))
  expect is_allowed("dana", director, db => db.names.put("ann", "Ann"))
}

test "only a director adds or changes a project" {
  renamed = Project { ..atlas(), name: "Beacon" }
  id = each("atlas", "beacon")
  expect is_allowed("dana", director, db => db.projects.put(id, renamed))
  expect not is_allowed("lena", db => db.projects.put(id, renamed))
}
