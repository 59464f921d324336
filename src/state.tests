// These tests break each rule on purpose. The mutations never do, so nothing else would notice if a
// rule were weakened or removed.

const director = Role.director.rank()

// Lena leads Atlas, and Ann and Bo are its members.
fn atlas() -> Project {
  Project { name: "Atlas", goal: "", lead_id: "lena", member_ids: ["ann", "bo"] }
}

fn force_reply(edit db: State, week: Week, project_id: Str, member_id: Str) {
  db.replies.put((week, project_id, member_id), Private(member_id, Color.red))
}

fn force_declaration(
  edit db: State,
  week: Week,
  project_id: Str,
  lead_id: Str,
  color: Color = :red,
) {
  db.declarations.put((week, project_id), Private(lead_id, Declaration { color }))
}

fn outcome(team: Color?, reply_count: Int) -> WeekResult {
  WeekResult { declaration: none, team, reply_count, team_size: 5 }
}

fn force_close(edit db: State) {
  db.replies.clear()
  db.open_week = 11
}

// Week 10 is open. Lena has declared, and Ann is among those who have replied.
fn sample_state(reply_count: Int) -> State {
  var sample = State { open_week: 10 }
  sample.projects.insert("atlas", atlas())
  sample.projects.insert("attic", Project { ..atlas(), name: "Attic", is_archived: true })
  for id in ["ann", "cy", "di", "ed"][..reply_count] { force_reply(edit sample, 10, "atlas", id) }
  force_declaration(edit sample, 10, "atlas", "lena", :green)
  sample.results.insert(("atlas", 9), outcome(none, 0))
  sample
}

// Returns whether the rules let `user_id` make this edit to the sample.
fn is_allowed(
  user_id: Str,
  role: Int = 0,
  reply_count: Int = 4,
  make_edit: fn(edit State),
) -> Bool {
  before = sample_state(reply_count)
  var after = copy before, tx = saved_state.fake_tx(user_id, Moment.epoch(), role)
  make_edit(edit after)
  saved_state.run_rules(before, after, edit tx)
  tx.broken_rule is none
}

test "only a director sets someone else's name" {
  expect is_allowed("ann", db => db.names.put("ann", "Ann"))
  expect not is_allowed("bo", db => db.names.put("ann", "Ann"))
  expect is_allowed("dana", director, db => db.names.put("ann", "Ann"))
}

test "only a director adds or changes a project" {
  renamed = Project { ..atlas(), name: "Beacon" }
  id = each("atlas", "beacon")
  expect is_allowed("dana", director, db => db.projects.put(id, renamed))
  expect not is_allowed("lena", db => db.projects.put(id, renamed))
}

test "only a director moves the week, and never back" {
  expect is_allowed("dana", director, db => force_close(edit db))
  expect not is_allowed("lena", db => force_close(edit db))
  expect not is_allowed("dana", director, db => db.open_week = 9)
}

test "a reply is a member's own, for the open week" {
  expect is_allowed("bo", db => force_reply(edit db, 10, "atlas", "bo"))
  expect not is_allowed("bo", db => force_reply(edit db, each(9, 11), "atlas", "bo"))
  expect not is_allowed("bo", db => force_reply(edit db, 10, "attic", "bo"))
  expect not is_allowed("ann", db => force_reply(edit db, 10, "atlas", "bo"))
  expect not is_allowed("lena", db => force_reply(edit db, 10, "atlas", "lena"))
}

test "a declaration is the lead's own, for the open week" {
  expect is_allowed("lena", db => force_declaration(edit db, 10, "atlas", "lena"))
  expect not is_allowed("lena", db => force_declaration(edit db, each(9, 11), "atlas", "lena"))
  expect not is_allowed("lena", db => force_declaration(edit db, 10, "attic", "lena"))
  expect not is_allowed("lena", db => force_declaration(edit db, 10, "atlas", "ann"))
  expect not is_allowed("ann", db => force_declaration(edit db, 10, "atlas", "ann"))
}

test "no reply or declaration is thrown out before the close" {
  expect not is_allowed("dana", director, db => db.replies.remove((10, "atlas", "ann")))
  expect not is_allowed("dana", director, db => db.declarations.remove((10, "atlas")))
}

fn may_close_with(week: Week, recorded: WeekResult, reply_count: Int = 4) -> Bool {
  is_allowed("dana", director, reply_count, db => {
    force_close(edit db)
    db.results.put(("atlas", week), recorded)
  })
}

test "a result is recorded as its week closes, and never changes" {
  expect may_close_with(10, outcome(:red, 4))
  expect not may_close_with(each(8, 9, 11), outcome(:red, 4))
  expect not is_allowed("dana", director, db => db.results.put(("atlas", 10), outcome(:red, 4)))
  expect not is_allowed("dana", director, db => db.results.remove(("atlas", 9)))
}

test "a result counts the replies that its project had that week" {
  expect not may_close_with(10, outcome(:red, 4), reply_count: 3)
  expect not may_close_with(10, outcome(none, 3), reply_count: 4)
}

test "closing a week removes its replies" {
  expect not is_allowed("dana", director, db => db.open_week = 11)
}

test "a result has the team's answer just when at least four replied" {
  expect may_close_with(10, outcome(none, 3), reply_count: 3)
  expect not may_close_with(10, outcome(:red, 3), reply_count: 3)
  expect not may_close_with(10, outcome(none, 4))
}
