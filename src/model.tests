// Takes generated steps on the server and on a plain model of NOTES.md, and compares what each
// person is told. It's for the cases where features meet, such as a new lead in the middle of a
// week.
import calls { Edit }
import random
import sim
import server/scenarios { TestClient, checkpoint, day, kill, set_peer, start, wait }
import ../share/colors { Color }
import ../share/history { ClosedWeek }
import ../share/weeks { Week }
import ./account { signed_in }
import ./board
import ./check_in { DeclarationForm }
import ./closing
import ./main { play }
import ./office { Office, first_week, skip_to, start_of }
import ./projects { Setup }
import ./reminders

// People are numbered in this order.
const names: [Str] = ["Lena", "Ann", "Bo", "Cy", "Di"]

data ModelProject {
  id: Text,
  lead: Int = 0,
  members: List<Int> = [1, 2, 3, 4],
  is_archived: Bool = false,

  // What a director last saved.
  wanted_team: (Int, List<Int>) = (0, [1, 2, 3, 4]),
  wants_archived: Bool = false,

  declared: (Int, DeclarationForm)? = none,
  replies: Map<Int, Color> = Map(),
  weeks: List<ClosedWeek> = [],
  asked: List<board.Asked> = [],
}

fn ModelProject.has(self, person: Int) -> Bool { @lead == person or @members.has(person) }

fn ModelProject.declared_by(self, person: Int) -> DeclarationForm? {
  (declarer, declaration) = try @declared
  if declarer == person { declaration } else { none }
}

fn ModelProject.awaits(self, person: Int) -> Bool {
  if @is_archived or not @has(person) { return false }
  if @lead == person { @declared_by(person) is none } else { not @replies.has(person) }
}

fn ModelProject.catch_up(edit self) {
  if @declared is not none or not @replies.is_empty() { return }
  (@lead, @members) = @wanted_team
  @is_archived = @wants_archived
}

fn ModelProject.close(edit self, week: Week) {
  sorted = @replies.values().sorted_by(color => Int(color))
  if not @is_archived {
    @weeks.push(ClosedWeek {
      week,
      lead: @declared.map(it => it.1.color),
      carried: if @declared is none { @weeks.filter_map(it => it.lead).last() } else { none },
      note: @declared.map(it => Text(it.1.note)) else "",
      team: if sorted.size >= 4 { sorted[sorted.size / 2] } else { none },
      reply_count: sorted.size,
      team_size: @members.size,
    })

    member_names = @members.map(it => Text(names[it]))
    @asked.push(board.Asked { week, lead_name: names[@lead], member_names })
  }

  @declared = none
  @replies.clear()
  @catch_up()
}

data World {
  director: TestClient,
  people: List<TestClient>,
  ids: List<Text>,
  projects: List<ModelProject>,
  week: Week = first_week,
  today: Int = 0,  // in days since the first Monday
}

fn World.new() -> World {
  acme = Office()
  World {
    director: acme.dana,
    people: [acme.lena] + acme.members,
    ids: [acme.lena_id] + acme.member_ids,
    projects: ["Atlas", "Beacon"].map(name => ModelProject { id: acme.add_project(name) }),
  }
}

fn World.this_week(self) -> Week { first_week + @today / 7 }

fn World.pass_days(edit self, count: Int) {
  @today += count
  skip_to(start_of(first_week) + day * @today)
  @director = signed_in("Dana")
  @people = names.map(name => signed_in(name))
}

fn World.reply(edit self, at: Int, person: Int, week: Week, color: Color) {
  edit project = @projects[at]
  is_valid = project.members.has(person) and not project.is_archived and week == @week
  status = @people[person].post_call(Server.check_in.reply(project.id, week, color)).status()
  expect if is_valid { status == 200 } else { status is 400 | 403 | 404 }
  if is_valid { project.replies[person] = color }
}

fn World.declare(edit self, at: Int, person: Int, week: Week, color: Color) {
  edit project = @projects[at]
  is_valid = project.lead == person and not project.is_archived and week == @week
  declaration = DeclarationForm { color, note: "From {person}, in week {week}" }
  change = Edit.of(project.declared_by(person), some(declaration))
  status = @people[person].post_call(Server.check_in.declare(project.id, week, change)).status()
  expect if is_valid { status == 200 } else { status is 400 | 403 | 404 }
  if is_valid { project.declared = (person, declaration) }
}

fn World.set_team(edit self, at: Int, lead: Int, left_out: Int) {
  edit project = @projects[at]
  members = [0, 1, 2, 3, 4].filter(it => it != lead and it != left_out)
  project.wanted_team = (lead, members)
  project.catch_up()
  was = @director.send(Server.projects.settings(project.id)).setup
  setup = Setup { ..was, lead_id: @ids[lead], member_ids: members.map(it => @ids[it]) }
  _ = @director.send(Server.projects.update(project.id, Edit.of(was, setup)))
}

fn World.set_archived(edit self, at: Int, is_archived: Bool) {
  if not is_archived and @projects.all(it => it.is_archived) { @week = max(@week, @this_week()) }
  @projects[at].wants_archived = is_archived
  @projects[at].catch_up()
  @director.send(Server.projects.set_archived(@projects[at].id, is_archived))
}

fn World.close(edit self, week: Week) {
  is_valid = week == @week and week <= @this_week() and @projects.any(it => not it.is_archived)
  expect @director.post_call(Server.closing.close(week)).status()
    == if is_valid { 200 } else { 400 }
  if not is_valid { return }
  for edit project in @projects { project.close(week) }
  is_weekend_near = @today % 7 >= 4
  @week = max(week + 1, @this_week() + if is_weekend_near { 1 } else { 0 })
}

fn World.take_step(edit self, edit rng: random.Rng, person: Int) {
  (at, color) = (rng.below(2), Color.all[rng.below(3)])
  week = @week + [-1, 0, 0, 0, 0, 0, 0, 1][rng.below(8)]
  match rng.below(16) {
    0..=3 => for everyone in 0..5 { @reply(at, everyone, week, Color.all[rng.below(3)]) }
    4..=5 => @reply(at, person, week, color)
    6..=7 => @declare(at, @projects[at].lead, week, color)
    8 => @declare(at, person, week, color)
    9..=10 => @set_team(at, person, left_out: rng.below(10))
    11 => @set_archived(at, not @projects[at].is_archived)
    12..=14 => {
      @pass_days([0, 1, 3, 6, 7, 7, 7, 20][rng.below(8)])
      @close(week)
    }
    else => {
      kill()
      start([])
    }
  }
}

fn World.awaited(self) -> List<Int> {
  [0, 1, 2, 3, 4].filter(person => @projects.any(it => it.awaits(person)))
}

// Returns who was reminded.
fn World.remind(self) -> List<Int> {
  @director.send(Server.reminders.send(@week))
  wait(1h)
  @awaited()
}

fn World.check_director(self) {
  open = @director.send(Server.closing.progress())
  expect open.week == @week
  expect open.projects.map(it => (it.project_id, it.is_declared, it.reply_count, it.team_size))
    == @projects
      .filter(it => not it.is_archived)
      .map(it => (it.id, it.declared is not none, Int(it.replies.size), Int(it.members.size)))
  for project in @projects {
    report = @director.send(Server.board.report(project.id))
    expect report.weeks == project.weeks and report.asked == project.asked
  }
}

fn World.check_person(self, person: Int) {
  own = @projects.filter(it => it.has(person) and not it.is_archived)
  expect @people[person].send(Server.board.standings()).map(it => it.id).sorted()
    == own.map(it => it.id)
  questions = @people[person].send(Server.check_in.mine()).questions
  expect questions.map(it => it.project_id) == own.map(it => it.id)
  for i, asked in questions {
    project = own[i]
    (is_lead, declaration) = (project.lead == person, project.declared_by(person))
    expect (asked.seat is :lead) == is_lead and asked.declaration == declaration
    expect asked.is_answered != project.awaits(person)
    expect asked.reply_count == project.replies.size
    expect asked.member_names == project.members.map(it => Text(names[it]))
  }
}

test "the server agrees with a plain model" (seed: sim.Seed) with scenarios {
  set_time_limit(2m)
  play(() => {
    var world = World(), rng = random.new(seed)
    for _ in 0..40 {
      person = rng.below(5)
      world.take_step(edit rng, person)
      world.check_director()
      world.check_person(person)
    }
  })
}

// The relay is down while the steps are taken, so the mail goes out after them.
test "one mail reaches each who was reminded and is still awaited" (seed: sim.Seed) with scenarios {
  set_time_limit(2m)
  play(() => {
    var world = World(), rng = random.new(seed), reminded = List<Int>()
    world.set_archived(1, rng.below(4) > 0)  // With two projects, few have answered for both.
    set_peer("smtp", :down)
    for _ in 0..12 {
      (week, today) = (copy world.week, copy world.today)
      if rng.below(3) == 0 { reminded = world.remind() }
      world.take_step(edit rng, rng.below(5))
      if world.week != week { reminded.clear() }

      // The queue gives up on a mail after three days, so the director sends it again.
      if world.today > today and not reminded.is_empty() { reminded = world.remind() }
    }

    since = checkpoint()
    set_peer("smtp", :ok)
    wait(20m)
    for person, name in names.map(it => it.lower_ascii()) {
      is_due = reminded.has(person) and world.awaited().has(person)
      expect since.outgoing_calls("MAIL {name}@example.com").size == if is_due { 1 } else { 0 }
    }
  })
}
