// Takes generated steps on the server and on a plain model of NOTES.md, and compares what each
// person is told. It's for the cases where features meet, such as a new lead in the middle of a
// week.
import calls { Edit, Seen }
import random
import sim
import server/scenarios { TestClient, checkpoint, day, kill, set_peer, start, wait }
import ../share/colors { Color }
import ../share/history { ClosedWeek }
import ../share/subjects { Subject }
import ../share/weeks { Week }
import ../share/worries { Ticks, Worry }
import ./account { signed_in }
import ./board
import ./check_in { DeclarationForm }
import ./closing
import ./disabling { Departure }
import ./follow_ups { Status }
import ./main { play }
import ./office { Office, first_week, read_setup, skip_to, start_of }
import ./projects
import ./reminders
import ./setups { Setup }

// People are numbered in this order.
const names: [Str] = ["Lena", "Ann", "Bo", "Cy", "Di"]

// Only a few worries are drawn, so that they're often shared.
const tick_choices: [Ticks] = [[], [], [], [:scope], [:staffing], [:staffing, :scope]]
const subject_choices: [Subject] = [:gap, :worry(:scope), :worry(:staffing), :worry(:quality)]

data ModelFollowUp { id: Text, subject: Subject, earlier_results: Int, is_dropped: Bool = false }

// Keeps the results that have an answer, and says of each whether the subject was a problem.
fn verdicts(subject: Subject, weeks: [ClosedWeek]) -> List<(Week, Bool)> {
  weeks.filter_map(
    closed => closed.team.map(
      team => (
        closed.week,
        match subject {
          :worry(worry) => closed.worries.has(worry)
          :gap => (closed.lead else closed.carried) is some(lead) and Int(lead) < Int(team)
        },
      )
    )
  )
}

data ModelProject {
  id: Text,
  lead: Int = 0,
  members: List<Int> = [1, 2, 3, 4],
  is_archived: Bool = false,

  // What a director last saved.
  wanted_team: (Int, List<Int>) = (0, [1, 2, 3, 4]),
  wants_archived: Bool = false,

  declared: (Int, DeclarationForm)? = none,
  replies: Map<Int, Color> = Map(),
  ticks: Map<Int, Ticks> = Map(),
  follow_ups: List<ModelFollowUp> = [],  // newest first
  weeks: List<ClosedWeek> = [],
  asked: List<board.Asked> = [],
}

fn ModelProject.has(self, person: Int) -> Bool { @lead == person or @members.has(person) }

fn ModelProject.declared_by(self, person: Int) -> DeclarationForm? {
  (declarer, declaration) = try @declared
  if declarer == person { declaration } else { none }
}

fn ModelProject.awaits(self, person: Int) -> Bool {
  if @is_archived or not @has(person) { return false }
  if @lead == person { @declared_by(person) is none } else { not @replies.has(person) }
}

fn ModelProject.weeks_running(self, subject: Subject) -> Int {
  newest_first = verdicts(subject, @weeks).reversed()
  newest_first.find_where(it => not it.1) else newest_first.size
}

// The server keeps a count, but this looks through all the results since it was opened.
fn ModelProject.status(self, follow_up: ModelFollowUp) -> Status {
  if follow_up.is_dropped { return :dropped("Dana", "Never mind") }
  since = verdicts(follow_up.subject, @weeks[follow_up.earlier_results..])
  for i in 1..since.size {
    if not since[i - 1].1 and not since[i].1 { return :cleared(since[i].0) }
  }

  :open(if since.last() is some((_, false)) { 1 } else { 0 })
}

fn ModelProject.open_follow_ups(self) -> List<ModelFollowUp> {
  @follow_ups.filter(it => @status(it) is :open(_))
}

fn ModelProject.catch_up(edit self) {
  if @declared is not none or not @replies.is_empty() { return }
  (@lead, @members) = @wanted_team
  @is_archived = @wants_archived
}

fn ModelProject.close(edit self, week: Week) {
  sorted = @replies.values().sorted_by(color => Int(color))
  if not @is_archived {
    @weeks.push(ClosedWeek {
      week,
      lead: @declared.map(it => it.1.color),
      carried: if @declared is none { @weeks.filter_map(it => it.lead).last() } else { none },
      note: @declared.map(it => Text(it.1.note)) else "",
      team: if sorted.size >= 4 { sorted[sorted.size / 2] } else { none },
      reply_count: sorted.size,
      team_size: @members.size,
      worries: Worry.all.filter(worry => {
        count = @ticks.count((_, ticked) => ticked.has(worry))
        sorted.size >= 4 and count >= 2 and count * 3 >= sorted.size
      }),
    })

    member_names = @members.map(it => Text(names[it]))
    @asked.push(board.Asked { week, lead_name: names[@lead], member_names })
  }

  @declared = none
  @replies.clear()
  @ticks.clear()
  @catch_up()
}

data World {
  director: TestClient,
  people: List<TestClient>,
  ids: List<Text>,
  projects: List<ModelProject>,
  disabled: Set<Int> = Set(),
  week: Week = first_week,
  today: Int = 0,  // in days since the first Monday
}

fn World.new() -> World {
  acme = Office()
  World {
    director: acme.dana,
    people: [acme.lena] + acme.members,
    ids: [acme.lena_id] + acme.member_ids,
    projects: ["Atlas", "Beacon"].map(name => ModelProject { id: acme.add_project(name) }),
  }
}

fn World.this_week(self) -> Week { first_week + @today / 7 }

fn World.pass_days(edit self, count: Int) {
  @today += count
  skip_to(start_of(first_week) + day * @today)
  @director = signed_in("Dana")
  for person, name in names {
    if not @disabled.has(person) { @people[person] = signed_in(name) }
  }
}

fn World.reply(edit self, at: Int, person: Int, week: Week, color: Color, ticks: Ticks) {
  edit project = @projects[at]
  is_valid = project.members.has(person) and not project.is_archived and week == @week
  status = @people[person].post_call(Server.check_in.reply(project.id, week, color, ticks)).status()
  if @disabled.has(person) {
    expect status == 401
    return
  }

  expect if is_valid { status == 200 } else { status is 400 | 403 | 404 }
  if is_valid {
    project.replies[person] = color
    project.ticks[person] = ticks
  }
}

fn World.declare(edit self, at: Int, person: Int, week: Week, color: Color) {
  edit project = @projects[at]
  is_valid = project.lead == person and not project.is_archived and week == @week
  declaration = DeclarationForm { color, note: "From {person}, in week {week}" }
  change = Edit.of(project.declared_by(person), some(declaration))
  status = @people[person].post_call(Server.check_in.declare(project.id, week, change)).status()
  if @disabled.has(person) {
    expect status == 401
    return
  }

  expect if is_valid { status == 200 } else { status is 400 | 403 | 404 }
  if is_valid { project.declared = (person, declaration) }
}

fn World.set_team(edit self, at: Int, lead: Int, left_out: Int) {
  edit project = @projects[at]
  members = [0, 1, 2, 3, 4].filter(it => it != lead and it != left_out)
  (last_lead, last_members) = copy project.wanted_team
  adds_disabled = (@disabled.has(lead) and lead != last_lead)
    or members.any(it => @disabled.has(it) and not last_members.has(it))
  was = read_setup(@director, project.id)
  setup = Setup { ..was, lead_id: @ids[lead], member_ids: members.map(it => @ids[it]) }
  status = @director.post_call(Server.projects.update(project.id, Edit.of(was, setup))).status()
  expect status == if adds_disabled { 400 } else { 200 }
  if adds_disabled { return }
  project.wanted_team = (lead, members)
  project.catch_up()
}

fn World.disable(edit self, person: Int) {
  var told = Departure {}
  for at, name in ["Atlas", "Beacon"] {
    edit project = @projects[at]
    was_on = project.has(person) or project.wanted_team.1.has(person)
    project.wanted_team.1.retain(it => it != person)
    project.catch_up()
    if project.wanted_team.0 == person {
      told.needing_lead.push(name)
    } else if was_on {
      told.leaving.push(name)
      if project.has(person) { told.leaving_at_close.push(name) }
    }
  }

  expect @director.send(Server.disabling.departure(@ids[person])) == told
  @director.send(Server.disabling.disable(@ids[person], Seen.of(told)))
  @disabled.add(person)
}

fn World.enable(edit self, person: Int) {
  @director.send(Server.disabling.enable(@ids[person]))
  @disabled.swap_remove(person)
  @people[person] = signed_in(names[person])
}

fn World.set_archived(edit self, at: Int, is_archived: Bool) {
  if not is_archived and @projects.all(it => it.is_archived) { @week = max(@week, @this_week()) }
  @projects[at].wants_archived = is_archived
  @projects[at].catch_up()
  @director.send(Server.projects.set_archived(@projects[at].id, is_archived))
}

fn World.close(edit self, week: Week) {
  is_valid = week == @week and week <= @this_week() and @projects.any(it => not it.is_archived)
  expect @director.post_call(Server.closing.close(week)).status()
    == if is_valid { 200 } else { 400 }
  if not is_valid { return }
  for edit project in @projects { project.close(week) }
  is_weekend_near = @today % 7 >= 4
  @week = max(week + 1, @this_week() + if is_weekend_near { 1 } else { 0 })
}

fn any_ticks(edit rng: random.Rng) -> Ticks { tick_choices[rng.below(tick_choices.size)] }

fn World.follow_up_all(edit self, at: Int) {
  edit project = @projects[at]
  for subject in subject_choices {
    opening = Server.follow_ups.open(project.id, subject, "We'll see to it")
    is_taken = project.open_follow_ups().any(it => it.subject == subject)
    if project.is_archived or project.weeks_running(subject) == 0 or is_taken {
      expect @director.post_call(opening).status() == 400
      continue
    }

    id = @director.send(opening)
    project.follow_ups.insert(0, ModelFollowUp { id, subject, earlier_results: project.weeks.size })
  }
}

fn World.drop_any(edit self, at: Int, edit rng: random.Rng) {
  edit project = @projects[at]
  if project.follow_ups.is_empty() { return }
  chosen = rng.below(project.follow_ups.size)
  is_valid = project.status(project.follow_ups[chosen]) is :open(_)
  dropping = Server.follow_ups.drop(project.id, project.follow_ups[chosen].id, "Never mind")
  expect @director.post_call(dropping).status() == if is_valid { 200 } else { 400 }
  if is_valid { project.follow_ups[chosen].is_dropped = true }
}

fn World.take_step(edit self, edit rng: random.Rng, person: Int) {
  (at, color) = (rng.below(2), Color.all[rng.below(3)])
  week = @week + [-1, 0, 0, 0, 0, 0, 0, 1][rng.below(8)]
  match rng.below(18) {
    0..=3 => for everyone in 0..5 {
      @reply(at, everyone, week, Color.all[rng.below(3)], any_ticks(edit rng))
    }
    4..=5 => @reply(at, person, week, color, any_ticks(edit rng))
    6..=7 => @declare(at, @projects[at].lead, week, color)
    8 => @declare(at, person, week, color)
    9..=10 => @set_team(at, person, left_out: rng.below(10))
    11 => @set_archived(at, not @projects[at].is_archived)
    12..=14 => {
      @pass_days([0, 1, 3, 6, 7, 7, 7, 20][rng.below(8)])
      @close(week)
    }
    15 => @follow_up_all(at)
    16 => @drop_any(at, edit rng)
    else => {
      kill()
      start([])
    }
  }
}

fn World.awaited(self) -> List<Int> {
  [0, 1, 2, 3, 4].filter(person => @projects.any(it => it.awaits(person)))
}

// Returns who was reminded.
fn World.remind(self) -> List<Int> {
  @director.send(Server.reminders.send(@week))
  wait(1h)
  @awaited()
}

fn World.check_director(self) {
  open = @director.send(Server.closing.open_week())
  expect open.week == @week
  expect open.projects.map(it => (it.project_id, it.is_declared, it.reply_count, it.team_size))
    == @projects
      .filter(it => not it.is_archived)
      .map(it => (it.id, it.declared is not none, Int(it.replies.size), Int(it.members.size)))
  for project in @projects {
    report = @director.send(Server.board.report(project.id))
    expect report.lead_name == names[project.lead]
    expect report.member_names == project.members.map(it => Text(names[it]))
    expect report.weeks == project.weeks and report.asked == project.asked
    expect report.follow_ups.map(it => (it.id, it.subject, it.status))
      == project.follow_ups.map(it => (it.id, it.subject, project.status(it)))
  }

  for shown in @director.send(Server.board.standings()) {
    project = @projects.first_where(it => it.id == shown.id) else never
    streaks = Worry.all.map(it => (it, project.weeks_running(:worry(it)))).filter(it => it.1 > 0)
    expect shown.streaks.map(it => (it.worry, it.weeks)) == streaks
    has_lasted = subject_choices.any(it => project.weeks_running(it) >= 3)
    expect shown.needs_follow_up == (has_lasted and project.open_follow_ups().is_empty())
  }
}

fn World.check_person(self, person: Int) {
  own = @projects.filter(it => it.has(person) and not it.is_archived)
  expect @people[person].send(Server.board.standings()).map(it => it.id).sorted()
    == own.map(it => it.id)
  questions = @people[person].send(Server.check_in.mine()).questions
  expect questions.map(it => it.project_id) == own.map(it => it.id)
  for i, asked in questions {
    project = own[i]
    (is_lead, declaration) = (project.lead == person, project.declared_by(person))
    expect (asked.seat is :lead) == is_lead and asked.declaration == declaration
    expect asked.is_answered != project.awaits(person)
    expect asked.open_follow_ups.map(it => it.id) == project.open_follow_ups().map(it => it.id)
    expect asked.reply_count == project.replies.size
    expect asked.member_names == project.members.map(it => Text(names[it]))
  }
}

test "the server agrees with a plain model" (seed: sim.Seed) with scenarios {
  set_time_limit(2m)
  play(() => {
    var world = World(), rng = random.new(seed)
    for _ in 0..40 {
      person = rng.below(5)
      world.take_step(edit rng, person)
      world.check_director()
      world.check_person(person)
    }
  })
}

// Random steps alone seldom give a project enough answers in a row to clear a follow-up.
test "the server agrees with the model through many full weeks" (seed: sim.Seed) with scenarios {
  set_time_limit(2m)
  play(() => {
    var world = World(), rng = random.new(seed)
    for _ in 0..12 {
      week = copy world.week
      if rng.below(2) == 0 {
        world.declare(0, world.projects[0].lead, week, Color.all[rng.below(3)])
      }

      for person in 0..5 {
        world.reply(0, person, week, Color.all[rng.below(3)], any_ticks(edit rng))
      }

      if rng.below(3) == 0 { world.follow_up_all(0) }
      if rng.below(4) == 0 { world.drop_any(0, edit rng) }
      world.take_step(edit rng, rng.below(5))
      world.pass_days(7)
      world.close(week)
      world.check_director()
      world.check_person(rng.below(5))
    }
  })
}

test "the server agrees with the model as people are disabled and enabled" (seed: sim.Seed)
    with scenarios {
  set_time_limit(2m)
  play(() => {
    var world = World(), rng = random.new(seed)
    for _ in 0..30 {
      person = rng.below(5)
      match rng.below(8) {
        0 => world.disable(person)
        1 => world.enable(world.disabled.keys().first() else person)
        2..=3 =>
          world.set_team(rng.below(2), person, left_out: world.disabled.keys().first() else 5)
        else => world.take_step(edit rng, person)
      }

      world.check_director()
      if not world.disabled.has(person) { world.check_person(person) }
    }
  })
}

// The relay is down while the steps are taken, so the mail goes out after them.
test "one mail reaches each who was reminded and is still awaited" (seed: sim.Seed) with scenarios {
  set_time_limit(2m)
  play(() => {
    var world = World(), rng = random.new(seed), reminded = List<Int>()
    world.set_archived(1, rng.below(4) > 0)  // With two projects, few have answered for both.
    set_peer("smtp", :down)
    for _ in 0..12 {
      (week, today) = (copy world.week, copy world.today)
      if rng.below(3) == 0 { reminded = world.remind() }
      world.take_step(edit rng, rng.below(5))
      if world.week != week { reminded.clear() }

      // The queue gives up on a mail after three days, so the director sends it again.
      if world.today > today and not reminded.is_empty() { reminded = world.remind() }
    }

    since = checkpoint()
    set_peer("smtp", :ok)
    wait(20m)
    for person, name in names.map(it => it.lower_ascii()) {
      is_due = reminded.has(person) and world.awaited().has(person)
      expect since.outgoing_calls("MAIL {name}@example.com").size == if is_due { 1 } else { 0 }
    }
  })
}
