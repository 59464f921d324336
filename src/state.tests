// These tests break each rule on purpose. The mutations never do, so nothing else would notice if a
// rule were weakened or removed. Others start from data that only an earlier release could save.
import server/backend { fake_user }
import ./check_in

const director = Role.director.rank()

// Lena leads Atlas, and Ann and Bo are its members.
fn atlas() -> Project {
  Project { name: "Atlas", goal: "", lead_id: "lena", member_ids: ["ann", "bo"] }
}

fn force_reply(edit db: State, week: Week, project_id: Str, member_id: Str, color: Color = :red) {
  db.replies.put((week, project_id, member_id), seal(member_id, color, []))
}

fn force_declaration(
  edit db: State,
  week: Week,
  project_id: Str,
  lead_id: Str,
  color: Color = :red,
) {
  db.declarations.put((week, project_id), Private(lead_id, Declaration { color }))
}

// What closing the sample should record for Atlas.
const true_result = WeekResult {
  declaration: Declaration { color: :green },
  team: :red,
  reply_count: 4,
  team_size: 2,
  asked: Frozen.of(Roster { lead_name: "Lena", member_names: ["Annie", "Bo"] }),
}

fn force_close(edit db: State, recorded: WeekResult = true_result) {
  db.results.put(("atlas", 10), recorded)
  db.replies.clear()
  db.declarations.clear()
  db.open_week = 11
}

const four_reds: [Color] = [:red, :red, :red, :red]

const sample_monday = Moment.epoch() + 24h * 67  // Week 10 began on March 9, 1970.

// Week 10 is open. Lena has declared, and Ann is among those who have replied.
fn sample_state(replies: [Color]) -> State {
  var sample = State { open_week: 10 }
  for (id, name) in [("lena", "Lena"), ("ann", "Annie"), ("bo", "Bo")] {
    sample.names.put(id, name)
  }

  sample.projects.insert("atlas", atlas())
  sample.projects.insert("attic", Project { ..atlas(), name: "Attic", is_archived: true })
  for i, color in replies {
    force_reply(edit sample, 10, "atlas", ["ann", "cy", "di", "ed", "flo"][i], color)
  }

  force_declaration(edit sample, 10, "atlas", "lena", :green)
  sample.results.insert(("atlas", 9), true_result)
  sample
}

// Returns the first rule that `user_id` breaks by making this edit to the sample. The tests name
// it, since another rule might refuse the same edit.
fn broken_by(
  user_id: Str,
  role: Int = 0,
  replies: [Color] = four_reds,
  make_edit: fn(edit State),
) -> Text? {
  broken_from(sample_state(replies), user_id, role, make_edit)
}

fn broken_from(
  before: State,
  user_id: Str,
  role: Int,
  now: Moment = sample_monday,
  make_edit: fn(edit State),
) -> Text? {
  var after = copy before, tx = saved_state.fake_tx(user_id, now, role)
  make_edit(edit after)
  saved_state.run_rules(before, after, edit tx)
  "{try tx.broken_rule}"
}

test "only a director sets someone else's name" {
  rule = "only a director sets someone else's name"
  expect broken_by("ann", db => db.names.put("ann", "Ann")) is none
  expect broken_by("bo", db => db.names.put("ann", "Ann")) == rule
  expect broken_by("dana", director, db => db.names.put("ann", "Ann")) is none
}

test "only a director adds or changes a project" {
  rule = "only a director adds or changes a project"
  renamed = Project { ..atlas(), name: "Beacon" }
  id = each("atlas", "beacon")
  expect broken_by("dana", director, db => db.projects.put(id, renamed)) is none
  expect broken_by("lena", db => db.projects.put(id, renamed)) == rule
}

test "the store itself refuses a project's name in another case" {
  projects = sample_state([]).projects
  expect projects.has_conflict("beacon", Project { ..atlas(), name: "ATLAS" })
  expect not projects.has_conflict("beacon", Project { ..atlas(), name: "At\u{200B}las" })
}

// Returns the first rule that Dana breaks by saving `now` in place of `was`, where Ed is disabled.
fn broken_with_ed(was: Project?, now: Project, tx: saved_state.Tx) -> Text? {
  var before = State { open_week: 10 }
  if was is some(project) { before.projects.put("atlas", project) }
  var after = copy before, checked = copy tx
  after.projects.put("atlas", now)
  saved_state.run_rules(before, after, edit checked)
  "{try checked.broken_rule}"
}

test "nobody who is disabled is added to a project, or made its lead" {
  rule = "nobody who is disabled is added to a project, or made its lead"
  var tx = saved_state.fake_tx("dana", sample_monday, director)
  ed = members.add_account(edit tx, "ed@example.com", members.no_password(), database).id
  members.disable(edit tx, ed, members.allowed_by_app(), database)

  seated = each(Project { ..atlas(), lead_id: ed }, Project { ..atlas(), member_ids: ["ann", ed] })
  due = Project {
    ..atlas(),
    next_team: Team { lead_id: seated.lead_id, member_ids: seated.member_ids },
  }

  leaving = Project { ..seated, next_team: Team { lead_id: "lena", member_ids: ["ann"] } }
  expect broken_with_ed(none, seated, tx) == rule
  expect broken_with_ed(atlas(), seated, tx) == rule
  expect broken_with_ed(atlas(), due, tx) == rule
  expect broken_with_ed(atlas(), leaving, tx) == rule
  expect broken_with_ed(leaving, seated, tx) == rule
  expect broken_with_ed(seated, Project { ..seated, goal: "Land" }, tx) is none
  expect broken_with_ed(seated, leaving, tx) is none
  expect broken_with_ed(due, seated, tx) is none
}

test "only a director moves the week, and never back" {
  rule = "only a director moves the week, and never back"
  expect broken_by("dana", director, db => force_close(edit db)) is none
  expect broken_by("lena", db => force_close(edit db)) == rule
  expect broken_by("dana", director, db => db.open_week = 9) == rule
}

test "after an idle spell, nobody is asked about a week that's over" {
  rule = "after an idle spell, nobody is asked about a week that's over"
  before = State { open_week: -5 }
  var after = State { open_week: each(-5, -1, 0) }
  after.projects.insert("atlas", atlas())
  var tx = saved_state.fake_tx("dana", Moment.epoch(), director)  // That's in week 0.
  saved_state.run_rules(before, after, edit tx)
  expect if after.open_week == 0 {
    tx.broken_rule is none
  } else {
    tx.broken_rule.map(it => "{it}") == rule
  }
}

test "a reply is a member's own, for the open week" {
  rule = "a reply is a member's own, for the open week"
  expect broken_by("bo", db => force_reply(edit db, 10, "atlas", "bo")) is none
  expect broken_by("bo", db => force_reply(edit db, each(9, 11), "atlas", "bo")) == rule
  expect broken_by("bo", db => force_reply(edit db, 10, "attic", "bo")) == rule
  expect broken_by("ann", db => force_reply(edit db, 10, "atlas", "bo")) == rule
  expect broken_by("lena", db => force_reply(edit db, 10, "atlas", "lena")) == rule
}

test "a declaration is the lead's own, for the open week" {
  rule = "a declaration is the lead's own, for the open week"
  expect broken_by("lena", db => force_declaration(edit db, 10, "atlas", "lena")) is none
  expect broken_by("lena", db => force_declaration(edit db, each(9, 11), "atlas", "lena")) == rule
  expect broken_by("lena", db => force_declaration(edit db, 10, "attic", "lena")) == rule
  expect broken_by("lena", db => force_declaration(edit db, 10, "atlas", "ann")) == rule
  expect broken_by("ann", db => force_declaration(edit db, 10, "atlas", "ann")) == rule
}

test "no reply or declaration is thrown out before the close" {
  rule = "no reply or declaration is thrown out before the close"
  expect broken_by("dana", director, db => db.replies.remove((10, "atlas", "ann"))) == rule
  expect broken_by("dana", director, db => db.declarations.remove((10, "atlas"))) == rule
}

test "from its first color until the close, a project keeps its people and isn't archived" {
  rule = "from its first color until the close, a project keeps its people and isn't archived"
  changed = each(
    Project { ..atlas(), lead_id: "cy" },
    Project { ..atlas(), member_ids: ["ann", "cy"] },
    Project { ..atlas(), is_archived: true },
  )
  (reply_count, is_declared) = (each(0, 1), each(false, true))
  var before = sample_state(four_reds[..reply_count])
  if not is_declared { before.declarations.clear() }
  broken = broken_from(before, "dana", director, db => db.projects.put("atlas", changed))
  expect if is_declared or reply_count > 0 { broken == rule } else { broken is none }
}

// The same, for a close that's right until it's spoiled.
fn broken_by_close(spoil: fn(edit State)) -> Text? {
  broken_by("dana", director, db => {
    force_close(edit db)
    spoil(edit db)
  })
}

fn broken_by_result(recorded: WeekResult, replies: [Color] = four_reds) -> Text? {
  broken_by("dana", director, replies, db => force_close(edit db, recorded))
}

test "a result is recorded as its week closes, and never changes" {
  rule = "a result is recorded as its week closes, and never changes"
  expect broken_by_result(true_result) is none
  (week, other) = (each(8, 9, 11), WeekResult { ..true_result, team: :amber })
  expect broken_by_close(db => db.results.put(("atlas", week), other)) == rule
  expect broken_by("dana", director, db => db.results.put(("atlas", 10), true_result)) == rule
  expect broken_by("dana", director, db => db.results.remove(("atlas", 9))) == rule
}

test "no week is closed before it begins" {
  rule = "no week is closed before it begins"
  (before, now) = (sample_state(four_reds), sample_monday - each(0ms, 1ms))
  broken = broken_from(before, "dana", director, now, db => force_close(edit db))
  expect if now == sample_monday { broken is none } else { broken == rule }
}

test "closing a week records every active project" {
  rule = "closing a week records every active project"
  expect broken_by_close(db => db.results.remove(("atlas", 10))) == rule
}

test "closing a week records every project that has a color" {
  rule = "closing a week records every project that has a color"
  var before = sample_state(four_reds)
  force_reply(edit before, 10, "attic", "ann")
  expect broken_from(before, "dana", director, db => force_close(edit db)) == rule
}

test "closing a week removes what was sealed" {
  rule = "closing a week removes what was sealed"
  expect broken_by_close(db => force_reply(edit db, 10, "atlas", "ann")) == rule
  expect broken_by_close(db => force_declaration(edit db, 10, "atlas", "lena", :green)) == rule
}

test "a result's project was active or had a color, and it has the size of that team" {
  rule = "a result's project was active or had a color, and it has the size of that team"
  empty = WeekResult { declaration: none, team: none, reply_count: 0, team_size: 2 }
  expect broken_by_close(db => db.results.put((each("attic", "nowhere"), 10), empty)) == rule
  expect broken_by_result(WeekResult { ..true_result, team_size: 4 }) == rule
}

test "a result counts the replies that its project had that week" {
  rule = "a result counts the replies that its project had that week"
  expect broken_by_result(true_result, four_reds[..3]) == rule
  expect broken_by_result(WeekResult { ..true_result, team: none, reply_count: 3 }) == rule
}

test "a team's answer is the middle one of that project's replies" {
  rule = "a team's answer is the middle one of that project's replies"
  team = each(Color.all)
  of_four = broken_by_result(WeekResult { ..true_result, team }, [:red, :green, :green, :red])
  expect if team == :red { of_four is none } else { of_four == rule }

  of_five = broken_by_result(WeekResult { ..true_result, team, reply_count: 5 }, [
    :amber, :red, :green, :green, :red,
  ])
  expect if team == :amber { of_five is none } else { of_five == rule }
}

test "a result shows just the worries that enough of its replies ticked" {
  rule = "a result shows just the worries that enough of its replies ticked"
  var before = sample_state(four_reds)
  for id in ["ann", "cy"] {
    before.replies.put((10, "atlas", id), seal(id, :red, [:staffing, :scope]))
  }

  before.replies.put((10, "atlas", "di"), seal("di", :red, [:quality]))
  lists: [List<Worry>] = [
    [:scope, :staffing],
    [],
    [:scope],
    [:staffing, :scope],
    [:scope, :quality, :staffing],
  ]
  recorded = WeekResult { ..true_result, worries: each(lists) }
  broken = broken_from(before, "dana", director, db => force_close(edit db, recorded))
  expect if recorded.worries == lists[0] { broken is none } else { broken == rule }
}

test "a result has just what that project's lead declared" {
  rule = "a result has just what that project's lead declared"
  wrong: [Declaration?] = [
    none,
    Declaration { color: :red },
    Declaration { color: :green, note: "Hm." },
  ]
  expect broken_by_result(WeekResult { ..true_result, declaration: each(wrong) }) == rule
}

test "a result names that week's lead and all of its members" {
  rule = "a result names that week's lead and all of its members"
  wrong: [Roster?] = [
    none,
    Roster { lead_name: "Bo", member_names: ["Annie", "Bo"] },
    Roster { lead_name: "Lena", member_names: ["Annie"] },
  ]
  asked = each(wrong).map(it => Frozen.of(it))
  expect broken_by_result(WeekResult { ..true_result, asked }) == rule
}

test "a result has the team's answer just when at least four replied" {
  rule = "a result has the team's answer just when at least four replied"
  of_three = WeekResult { ..true_result, reply_count: 3 }
  expect broken_by_result(WeekResult { ..of_three, team: none }, four_reds[..3]) is none
  expect broken_by_result(of_three, four_reds[..3]) == rule
  expect broken_by_result(WeekResult { ..true_result, team: none }) == rule
}

test "a color still counts if an earlier release archived its project" {
  var before = sample_state(four_reds)
  force_declaration(edit before, 10, "attic", "lena", :amber)
  broken = broken_from(before, "dana", director, db => {
    db.close_week(saved_state.fake_tx("dana", sample_monday, director))
    expect db.results.get(("attic", 10))?.declaration == Declaration { color: :amber }
    expect db.projects.get("attic")?.is_archived == true
  })

  expect broken is none
}

test "if an earlier release replaced a lead who had declared, the result still names them" {
  var db = sample_state(four_reds)
  db.projects.put("atlas", Project { ..atlas(), lead_id: "bo", member_ids: ["ann"] })
  db.close_week(saved_state.fake_tx("dana", sample_monday, director))
  expect db.results.get(("atlas", 10))?.asked?.lead_name == "Lena"
}

test "a lead whom an earlier release put in can't read the last lead's sealed color" {
  var db = sample_state([])
  expect check_in.mine(fake_user("lena"), db).questions[0].declaration?.color == :green
  db.projects.put("atlas", Project { ..atlas(), lead_id: "eve" })
  [asked] = check_in.mine(fake_user("eve"), db).questions else panic("she has one project")
  expect asked.seat is :lead and asked.declaration is none and not asked.is_answered
}

test "replies that an earlier release sealed count, with no worries" {
  var db = sample_state([])
  for id in ["ann", "cy", "di", "ed"] {
    db.replies.put((10, "atlas", id), Reply.upgrade(Private(id, Color.red)))
  }

  db.close_week(saved_state.fake_tx("dana", sample_monday, director))
  expect db.results.get(("atlas", 10)) == true_result
}

const follow_up_key = (Text("atlas"), Text("first"))

fn follow_up_at(progress: Progress, subject: Subject = :worry(:scope)) -> FollowUp {
  FollowUp { subject, text: "Cut it.", opener_id: "dana", opened_at: sample_monday, progress }
}

fn sample_with(follow_up: FollowUp, replies: [Color] = four_reds) -> State {
  var sample = sample_state(replies)
  sample.follow_ups.insert(follow_up_key, follow_up)
  sample
}

// Returns the first rule that Dana breaks by saving `now` in place of `was`.
fn broken_by_follow_up(was: FollowUp, now: FollowUp, role: Int = director) -> Text? {
  broken_from(sample_with(was), "dana", role, db => db.follow_ups.put(follow_up_key, now))
}

test "a follow-up is never reworded, deleted or reopened" {
  rule = "a follow-up is never reworded, deleted or reopened"
  open = follow_up_at(:open(0))
  expect broken_by_follow_up(open, FollowUp { ..open, text: "Keep it." }) == rule
  expect broken_by_follow_up(open, FollowUp { ..open, subject: :gap }) == rule
  expect broken_from(sample_with(open), "dana", director, db => db.follow_ups.clear()) == rule

  ended = follow_up_at(each(Progress.cleared(9), :dropped("dana", "No time.")))
  expect broken_by_follow_up(ended, open) == rule
  expect broken_by_follow_up(ended, follow_up_at(:dropped("dana", "No money."))) == rule
}

test "only a director opens a follow-up, in their own name and with no good weeks" {
  rule = "only a director opens a follow-up, in their own name and with no good weeks"
  (key, open) = (follow_up_key, follow_up_at(:open(0)))
  expect broken_by("dana", director, db => db.follow_ups.put(key, open)) is none
  expect broken_by("dana", db => db.follow_ups.put(key, open)) == rule
  expect broken_by("dirk", director, db => db.follow_ups.put(key, open)) == rule
  ahead = follow_up_at(each(Progress.open(1), :cleared(9)))
  expect broken_by("dana", director, db => db.follow_ups.put(key, ahead)) == rule
}

test "only a director drops a follow-up, and in their own name" {
  rule = "only a director drops a follow-up, and in their own name"
  (open, dropped) = (follow_up_at(:open(1)), follow_up_at(:dropped("dana", "No time.")))
  expect broken_by_follow_up(open, dropped) is none
  expect broken_by_follow_up(open, dropped, role: 0) == rule
  expect broken_by_follow_up(open, follow_up_at(:dropped("dirk", "No time."))) == rule
}

test "nobody clears a follow-up by hand, or gives it a good week" {
  rule = "nobody clears a follow-up by hand, or gives it a good week"
  expect broken_by_follow_up(follow_up_at(:open(0)), follow_up_at(:open(1))) == rule
  expect broken_by_follow_up(follow_up_at(:open(1)), follow_up_at(:cleared(10))) == rule
}

// The sample's result shows no worry, and has a green lead with a red team.
test "two good results with no bad one between them clear a follow-up" {
  rule = "two good results with no bad one between them clear a follow-up"
  scope = Subject.worry(:scope)
  (subject, reply_count, good_weeks, due) = each(
    (scope, 4, 0, Progress.open(1)),
    (scope, 4, 1, Progress.cleared(10)),
    (scope, 3, 1, Progress.open(1)),
    (Subject.gap, 4, 1, Progress.open(0)),
  )
  saved = each(Progress.open(0), :open(1), :cleared(10), :cleared(11))
  before = sample_with(follow_up_at(:open(good_weeks), subject), four_reds[..reply_count])
  broken = broken_from(before, "dana", director, db => {
    force_close(edit db, WeekResult {
      ..true_result,
      reply_count,
      team: if reply_count == 4 { :red } else { none },
    })

    db.follow_ups.put(follow_up_key, follow_up_at(saved, subject))
  })

  expect if saved == due { broken is none } else { broken == rule }
}
