import calls { Edit }
import server/scenarios { day, wait }
import ../share/history { ClosedWeek }
import ./check_in { DeclarationForm }
import ./main { play }
import ./office { Office, first_week, skip_to, start_of }
import ./projects

with scenarios

test "closing reveals each project's colors, but no answer from three replies" {
  play(() => {
    acme = Office()
    (atlas, beacon) = (acme.add_project("Atlas"), acme.add_project("Beacon"))
    acme.declare(atlas, :green, "All is well.")
    acme.reply(atlas, [:green, :red, :green, :green])
    acme.reply(atlas, [:amber])  // Ann changes her mind, which tips the answer.
    acme.reply(beacon, [:red, :red, :red])
    expect acme.history(atlas).is_empty()

    acme.close()
    empty = ClosedWeek { week: first_week, lead: none, team: none, team_size: 4 }
    expect acme.history(atlas)
      == [ClosedWeek { ..empty, lead: :green, team: :amber, note: "All is well.", reply_count: 4 }]
    expect acme.history(beacon) == [ClosedWeek { ..empty, reply_count: 3 }]

    acme.close()
    expect acme.history(atlas)[1] == ClosedWeek { ..empty, week: first_week + 1, carried: :green }
  })
}

test "a color that arrives after the close is refused, and doesn't count toward the next week" {
  play(() => {
    acme = Office()
    atlas = acme.add_project("Atlas")
    acme.close()
    refusal = "That week has been closed, so your color wasn't counted."
    expect acme.members[0].send(Server.check_in.reply(atlas, first_week, :red)) fails e
      and e.message == refusal
    change = Edit.of(none, some(DeclarationForm { color: :red }))
    expect acme.lena.send(Server.check_in.declare(atlas, first_week, change)) fails e
      and e.message == refusal

    turnout = acme.dana.send(Server.closing.open_week()).projects[0]
    expect turnout.reply_count == 0 and not turnout.is_declared
  })
}

test "only a director follows a week or closes it, and only while it's open" {
  play(() => {
    acme = Office()
    expect acme.close() fails e and e.message == "Add a project first."
    acme.dana.send(Server.projects.set_archived(acme.add_project("Old"), true))
    expect acme.close() fails e and e.message == "Add a project first."
    _ = acme.add_project("Atlas")
    expect acme.lena.send(Server.closing.close(first_week)) fails e and e.kind is :forbidden
    expect acme.lena.send(Server.closing.open_week()) fails e and e.kind is :forbidden
    expect acme.dana.send(Server.closing.close(first_week + 1)) fails e
      and e.message == "That week isn't open yet."
  })
}

test "a week that's overdue still takes replies, and the next is the current one" {
  play(() => {
    acme = Office()
    atlas = acme.add_project("Atlas")
    wait(24h * 15)
    acme.reply(atlas, [:red])
    acme.close()
    expect acme.history(atlas).map(it => (it.week, it.reply_count)) == [(first_week, 1)]
    expect acme.week() == first_week + 2
  })
}

test "a week is closed once, with all its replies, even if the server crashes" {
  play(() => {
    acme = Office()
    atlas = acme.add_project("Atlas")
    acme.reply(atlas, [:red, :red, :green, :green])
    same_call = acme.dana.with_header("idempotency-key", "first-close")
    _ = simulate(() => same_call.post_call(Server.closing.close(first_week)))
    same_call.send(Server.closing.close(first_week))
    expect acme.history(atlas) is [only] and only.team == :red
  })
}

test "a week takes replies before its Monday, but can't be closed until then" {
  play(() => {
    acme = Office()
    (atlas, closing) = (acme.add_project("Atlas"), Server.closing.close(first_week + 1))
    skip_to(start_of(first_week) + day * 4)
    acme.close()
    acme.reply(atlas, [:red])

    skip_to(start_of(first_week + 1) - 1m)
    expect acme.dana.send(closing) fails e and e.message == "That week hasn't begun."
    open = acme.dana.send(Server.closing.open_week())
    expect open.week == first_week + 1 and open.projects[0].reply_count == 1

    skip_to(start_of(first_week + 1))
    acme.dana.send(closing)
    expect acme.history(atlas).map(it => it.reply_count) == [0, 1]
  })
}
