// Calls that arrive at the same time: colors and the close, changes to a team, disabling someone,
// and follow-ups.
import calls { Edit, Seen }
import random
import sim
import tasks
import server/scenarios { TestClient, set_disk_fault, wait }
import ../share/colors { Color }
import ../share/history { ClosedWeek }
import ./account { signed_in }
import ./board
import ./check_in { DeclarationForm }
import ./closing
import ./disabling
import ./follow_ups
import ./main { play, send_at_once, send_shuffled }
import ./office { Office, first_week, start_of }
import ./people { invited }
import ./projects
import ./setups { Setup }

with scenarios

// Sends a call that races with the close, which is the only reason that it may be refused.
fn is_in_time(call: fn() fails calls.CallError) -> Bool {
  call() catch refusal {
    expect refusal.kind is :invalid and refusal.message.contains("been closed")
    return false
  }

  true
}

type Racer = member(Int) | lead | director(Int)

const racers: [Racer] = [
  :member(0), :member(1), :member(2), :member(3), :lead, :director(0), :director(1),
]

const replies: [Color] = [:green, :green, :amber, :red]

// Starts each racer `gap` after the one before, checks that one week closes with just the colors
// that were accepted, and returns who was in time.
fn race(acme: Office, admin: TestClient, atlas: Str, order: [Racer], gap: Duration) -> List<Racer> {
  (week, directors) = (acme.week(), [acme.dana, admin])
  declaration = Edit.of(none, some(DeclarationForm { color: :green }))
  accepted = tasks.map_index(order.size, i => is_in_time(() => {
    wait(gap * i)
    match order[i] {
      :member(n) => acme.members[n].send(Server.check_in.reply(atlas, week, replies[n]))
      :lead => _ = acme.lena.send(Server.check_in.declare(atlas, week, declaration))
      :director(n) => directors[n].send(Server.closing.close(week))
    }
  }))

  var in_time = List<Racer>()
  for i, racer in order {
    if accepted[i] { in_time.push(racer) }
  }

  expect in_time.count(it => it is :director(_)) == 1
  reply_count = in_time.count(it => it is :member(_))
  history = acme.history(atlas)
  expect history.last() == ClosedWeek {
    week,
    lead: if in_time.has(:lead) { :green } else { none },
    team: if reply_count == 4 { :amber } else { none },
    carried: if not in_time.has(:lead) and history.any(it => it.lead == :green) {
      :green
    } else {
      none
    },
    reply_count,
    team_size: 4,
  }

  next = acme.dana.send(Server.closing.open_week())
  expect next.week == week + 1
  expect next.projects[0].reply_count == 0 and not next.projects[0].is_declared
  in_time
}

// One simulation only has time for a few orders of the server's tasks, so each seed starts another.
test "when colors race with two directors, one week closes, and counts just those accepted" (
  seed: sim.Seed,
) {
  var order = List.filled_by(racers.size, i => racers[i]), rng = random.new(seed)
  rng.shuffle(edit order)
  play(() => {
    (acme, admin) = (Office(), signed_in("admin"))
    atlas = acme.add_project("Atlas")
    _ = simulate(only: [], () => race(acme, admin, atlas, order, 0s))
  })
}

fn orders_of(left: [Racer]) -> List<List<Racer>> {
  if left.is_empty() { return [[]] }
  left.flat_map(first => orders_of(left.filter(it => it != first)).map(rest => [first] + rest))
}

test "in all 720 orders of five colors and a close, just those before the close are counted" {
  set_time_limit(2m)
  orders = orders_of(racers[..6])
  first = each(racers[..6])
  play(() => {
    var acme = Office()
    atlas = acme.add_project("Atlas")
    set_disk_fault(:slow(100ms))  // So the last call is sent before the first has been saved.
    for order in orders.filter(it => it[0] == first) {
      closer = order.find(:director(0)) else never
      acme.return_at(start_of(acme.week()))
      expect race(acme, signed_in("admin"), atlas, order, 5ms) == order[..closer + 1]
    }
  })
}

test "when a change races with a project's first colors, each one that's accepted is in its result" (
  seed: sim.Seed,
) {
  play(() => {
    acme = Office()
    (atlas, _) = (acme.add_project("Atlas"), acme.add_project("Beacon"))
    with_ann = Setup { ..acme.setup("Atlas"), member_ids: [acme.member_ids[0]] }
    with_bo = Setup { ..with_ann, member_ids: [acme.member_ids[1]] }
    acme.set_team(atlas, acme.lena_id, with_ann.member_ids)
    replying = Server.check_in.reply(atlas, first_week, :red)
    declaration = Edit.of(none, some(DeclarationForm { color: :green }))
    racing = [
      acme.members[0].new_call(replying),
      acme.members[1].new_call(replying),
      acme.lena.new_call(Server.check_in.declare(atlas, first_week, declaration)),
      acme.dana.new_call(Server.projects.update(atlas, Edit.of(with_ann, with_bo))),
      acme.dana.new_call(Server.projects.set_archived(atlas, true)),
    ]

    [ann, bo, lena, swap, archiving] = send_shuffled(racing, seed) else never
    expect swap == 200 and archiving == 200 and [ann, bo, lena].all(it => it is 200 | 403 | 404)

    acme.close()
    report = acme.dana.send(Server.board.report(atlas))
    expect report.is_archived and report.member_names == ["Bo"]
    if not [ann, bo, lena].has(200) {
      expect report.weeks.is_empty()
      return
    }

    expect report.weeks[0].reply_count == [ann, bo].count(it => it == 200)
    expect (report.weeks[0].lead == :green) == (lena == 200)
    if ann == 200 { expect report.asked[0].member_names == ["Ann"] }
    if bo == 200 { expect report.asked[0].member_names == ["Bo"] }
  })
}

test "when disabling races with adding them and with their reply, they end up on no project" (
  seed: sim.Seed,
) {
  play(() => {
    (acme, admin, (ed, ed_id)) = (Office(), signed_in("admin"), invited("Ed"))
    atlas = acme.add_project("Atlas")
    beacon = acme.add_project("Beacon")
    acme.set_team(atlas, acme.lena_id, acme.member_ids + [ed_id])
    with_ed = Setup { ..acme.setup("Beacon"), member_ids: acme.member_ids + [ed_id] }
    shown = acme.dana.send(Server.disabling.departure(ed_id))
    racing = [
      acme.dana.new_call(Server.disabling.disable(ed_id, Seen.of(shown))),
      admin.new_call(Server.projects.update(beacon, Edit.of(acme.setup("Beacon"), with_ed))),
      ed.new_call(Server.check_in.reply(atlas, first_week, :red)),
      acme.members[0].new_call(Server.check_in.reply(beacon, first_week, :red)),
    ]

    [disabling, adding, by_ed, by_ann] = send_shuffled(racing, seed) else never
    expect by_ann == 200 and adding is 200 | 400 and by_ed is 200 | 401

    // If either of those came first, what Dana was shown is out of date, and she's asked again.
    expect disabling == if adding == 200 or by_ed == 200 { 400 } else { 200 }
    if disabling == 400 { acme.disable("Ed") }

    acme.close()
    [of_atlas, of_beacon] =
      [atlas, beacon].map(id => acme.dana.send(Server.board.report(id))) else never
    expect [of_atlas, of_beacon].all(it => it.member_names == ["Ann", "Bo", "Cy", "Di"])
    expect of_atlas.weeks[0].reply_count == if by_ed == 200 { 1 } else { 0 }
    expect of_atlas.asked[0].member_names.has("Ed") == (by_ed == 200)
    if adding == 400 { expect not of_beacon.asked[0].member_names.has("Ed") }
  })
}

test "when two directors follow up on one subject at once, just one is opened" {
  play(() => {
    var acme = Office()
    atlas = acme.add_project("Atlas")
    acme.play_weeks([(atlas, "G", "R")])
    opening = Server.follow_ups.open(atlas, :gap, "We'll talk")
    racing = [acme.dana.new_call(opening), signed_in("admin").new_call(opening)]
    statuses = send_at_once(racing)
    expect statuses.sorted() == [200, 400]
    expect acme.dana.send(Server.board.report(atlas)).follow_ups.size == 1
  })
}

test "when a drop races with the close that would clear it, the first of them stands" {
  drop_place = each(0, 1)
  play(() => {
    var acme = Office()
    atlas = acme.add_project("Atlas")
    acme.play_weeks([(atlas, "G", "R")])
    id = acme.dana.send(Server.follow_ups.open(atlas, :gap, "We'll talk"))
    acme.play_weeks([(atlas, "R", "R")])
    acme.return_at(start_of(first_week + 2))
    acme.reply(atlas, replies)
    dropping = signed_in("admin").new_call(Server.follow_ups.drop(atlas, id, "No need"))
    closing = acme.dana.new_call(Server.closing.close(first_week + 2))
    statuses = send_at_once(if drop_place == 0 { [dropping, closing] } else { [closing, dropping] })

    status = acme.dana.send(Server.board.report(atlas)).follow_ups[0].status
    expect statuses[1 - drop_place] == 200
    expect if statuses[drop_place] == 200 {
      status == :dropped("Admin", "No need")
    } else {
      statuses[drop_place] == 400 and status == :cleared(first_week + 2)
    }
  })
}
