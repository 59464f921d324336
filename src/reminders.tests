import test_tabs { css }
import server/scenarios { checkpoint, last_as_reply, set_peer, wait }
import ./main { play }
import ./office { Office, first_week }
import ./people
import ./projects

with scenarios

test "a reminder goes once to each person who hasn't checked in" with test_tabs {
  play(() => {
    acme = Office()
    ids = ["Atlas", "Beacon", "Old"].map(name => acme.add_project(name))
    acme.dana.send(Server.projects.set_archived(ids[2], true))
    acme.reply(ids[0], [:red, :red])
    acme.reply(ids[1], [:red])
    acme.declare(ids[0], :green)
    acme.disable("Di")  // Colors are in, so Di is still on the teams.

    (tab, since) = (acme.dana.open_tab("/week"), checkpoint())
    tab.click("Send a reminder")
    wait(1m)
    tab.click("Send a reminder")
    expect tab.has_text(css("body"), "A reminder went out less than an hour ago.")
    wait(1m)
    names = ["dana", "lena", "ann", "bo", "cy", "di"]
    expect names.map(name => since.outgoing_calls("MAIL {name}@example.com").size)
      == [0, 1, 0, 1, 1, 0]
    expect last_as_reply(since.outgoing_calls("MAIL")).body.contains("https://app.example/check-in")
  })
}

test "only a director sends a reminder, for the open week, and again after an hour" {
  play(() => {
    acme = Office()
    _ = acme.add_project("Atlas")
    reminding = Server.reminders.send(first_week)
    expect acme.lena.send(reminding) fails e and e.kind is :forbidden
    acme.dana.send(reminding)
    wait(59m)
    expect acme.dana.send(reminding) fails e
      and e.message == "A reminder went out less than an hour ago."
    wait(1m)
    acme.dana.send(reminding)
    acme.close()
    expect acme.dana.send(reminding) fails e and e.message == "That week isn't open."
  })
}

test "a lead who has declared isn't reminded" {
  play(() => {
    acme = Office()
    acme.declare(acme.add_project("Atlas"), :green)
    since = checkpoint()
    acme.dana.send(Server.reminders.send(first_week))
    wait(1m)
    expect since.outgoing_calls("MAIL").size == 4
    expect since.outgoing_calls("MAIL lena@example.com").is_empty()
  })
}

test "a reminder that's held up is still mailed, unless its week has closed" {
  is_closed = each(false, true)
  play(() => {
    acme = Office()
    _ = acme.add_project("Atlas")
    set_peer("smtp", :down)
    acme.dana.send(Server.reminders.send(first_week))
    wait(10s)
    if is_closed { acme.close() }

    since = checkpoint()
    set_peer("smtp", :ok)
    wait(10m)
    expect since.outgoing_calls("MAIL").size == if is_closed { 0 } else { 5 }
  })
}

test "a reminder is given up after three days without a relay" {
  (hours, mail_count) = each((71, 5), (80, 0))
  play(() => {
    acme = Office()
    _ = acme.add_project("Atlas")
    set_peer("smtp", :down)
    acme.dana.send(Server.reminders.send(first_week))
    wait(1h * hours)

    since = checkpoint()
    set_peer("smtp", :ok)
    wait(20m)
    expect since.outgoing_calls("MAIL").size == mail_count
  })
}

test "reminders that are held up come once, and not to someone who has since replied or left" {
  play(() => {
    acme = Office()
    atlas = acme.add_project("Atlas")
    set_peer("smtp", :down)
    for _ in 0..3 {
      acme.dana.send(Server.reminders.send(first_week))
      wait(1h)
    }

    acme.set_team(atlas, acme.lena_id, acme.member_ids[..3])
    acme.reply(atlas, [:red])

    since = checkpoint()
    set_peer("smtp", :ok)
    wait(20m)
    expect ["ann", "bo", "di"].map(name => since.outgoing_calls("MAIL {name}@example.com").size)
      == [0, 1, 0]
  })
}

// Given a count, a director could shrink a team to one person and learn whether they had replied.
test "a director's answer is the same whether or not anyone is reminded" {
  has_replied = each(false, true)
  play(() => {
    acme = Office()
    atlas = acme.add_project("Atlas")
    acme.set_team(atlas, acme.lena_id, acme.member_ids[..1])
    acme.declare(atlas, :green)
    if has_replied { acme.reply(atlas, [:red]) }
    answer = acme.dana.post_call(Server.reminders.send(first_week))
    expect answer.status() == 200 and answer.body == "null"
  })
}

test "a change that's waiting doesn't alter who is reminded" {
  play(() => {
    acme = Office()
    (atlas, (_, ed_id)) = (acme.add_project("Atlas"), people.invited("Ed"))
    acme.reply(atlas, [:green])
    acme.set_team(atlas, acme.member_ids[0], [ed_id])
    acme.dana.send(Server.projects.set_archived(atlas, true))
    since = checkpoint()
    acme.dana.send(Server.reminders.send(first_week))
    wait(1m)
    names = ["lena", "ann", "bo", "ed"]
    expect names.map(name => since.outgoing_calls("MAIL {name}@example.com").size) == [1, 0, 1, 0]
  })
}

test "a lead whose color was carried over is still asked and reminded" {
  play(() => {
    var acme = Office()
    acme.play_weeks([(acme.add_project("Atlas"), "G-", "GG")])
    expect acme.lena.send(Server.check_in.mine()).questions is [asked]
      and not asked.is_answered
      and asked.declaration is none
    since = checkpoint()
    acme.dana.send(Server.reminders.send(acme.week()))
    wait(1m)
    expect since.outgoing_calls("MAIL lena@example.com").size == 1
  })
}
