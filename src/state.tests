// These tests break each rule on purpose. The mutations never do, so nothing else would notice if a
// rule were weakened or removed.

const director = Role.director.rank()

// Lena leads Atlas, and Ann and Bo are its members.
fn atlas() -> Project {
  Project { name: "Atlas", goal: "", lead_id: "lena", member_ids: ["ann", "bo"] }
}

fn force_reply(edit db: State, week: Week, project_id: Str, member_id: Str) {
  db.replies.put((week, project_id, member_id), Private(member_id, Color.red))
}

fn force_declaration(
  edit db: State,
  week: Week,
  project_id: Str,
  lead_id: Str,
  color: Color = :red,
) {
  db.declarations.put((week, project_id), Private(lead_id, Declaration { color }))
}

// Week 10 is open. Ann has replied, and Lena has declared.
fn sample_state() -> State {
  var sample = State { open_week: 10 }
  sample.projects.insert("atlas", atlas())
  sample.projects.insert("attic", Project { ..atlas(), name: "Attic", is_archived: true })
  force_reply(edit sample, 10, "atlas", "ann")
  force_declaration(edit sample, 10, "atlas", "lena", :green)
  sample
}

// Returns whether the rules let `user_id` make this edit to the sample.
fn is_allowed(user_id: Str, role: Int = 0, make_edit: fn(edit State)) -> Bool {
  before = sample_state()
  var after = copy before, tx = saved_state.fake_tx(user_id, Moment.epoch(), role)
  make_edit(edit after)
  saved_state.run_rules(before, after, edit tx)
  tx.broken_rule is none
}

test "only a director sets someone else's name" {
  expect is_allowed("ann", db => db.names.put("ann", "Ann"))
  expect not is_allowed("bo", db => db.names.put("ann", "Ann"))
  expect is_allowed("dana", director, db => db.names.put("ann", "Ann"))
}

test "only a director adds or changes a project" {
  renamed = Project { ..atlas(), name: "Beacon" }
  id = each("atlas", "beacon")
  expect is_allowed("dana", director, db => db.projects.put(id, renamed))
  expect not is_allowed("lena", db => db.projects.put(id, renamed))
}

test "only a director moves the week, and never back" {
  expect not is_allowed("lena", db => db.open_week = 11)
  expect not is_allowed("dana", director, db => db.open_week = 9)
}

test "a reply is a member's own, for the open week" {
  expect is_allowed("bo", db => force_reply(edit db, 10, "atlas", "bo"))
  expect not is_allowed("bo", db => force_reply(edit db, each(9, 11), "atlas", "bo"))
  expect not is_allowed("bo", db => force_reply(edit db, 10, "attic", "bo"))
  expect not is_allowed("ann", db => force_reply(edit db, 10, "atlas", "bo"))
  expect not is_allowed("lena", db => force_reply(edit db, 10, "atlas", "lena"))
}

test "a declaration is the lead's own, for the open week" {
  expect is_allowed("lena", db => force_declaration(edit db, 10, "atlas", "lena"))
  expect not is_allowed("lena", db => force_declaration(edit db, each(9, 11), "atlas", "lena"))
  expect not is_allowed("lena", db => force_declaration(edit db, 10, "attic", "lena"))
  expect not is_allowed("lena", db => force_declaration(edit db, 10, "atlas", "ann"))
  expect not is_allowed("ann", db => force_declaration(edit db, 10, "atlas", "ann"))
}

test "no reply or declaration is thrown out before the close" {
  expect not is_allowed("dana", director, db => db.replies.remove((10, "atlas", "ann")))
  expect not is_allowed("dana", director, db => db.declarations.remove((10, "atlas")))
}
