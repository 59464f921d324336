import calls { Edit, Seen }
import server/access_test { Customer }
import server/request_search
import server/scenarios { anonymous }
import server/two_worlds
import ../share/colors { Color }
import ../share/worries { Worry }
import ./account { joined, signed_in }
import ./board
import ./check_in { DeclarationForm }
import ./closing
import ./disabling
import ./follow_ups
import ./main { play }
import ./office { first_week, read_setup, skip_to, start_of }
import ./people { ask_and_disable, id_of, invited, send_invitation }
import ./projects
import ./setups { Setup }

// This fails if a team can see or change what's another's, or use what's only for directors. It
// finds each export by itself.
test "each route keeps teams apart" with scenarios {
  set_time_limit(5m)
  access_test.run(play_after_trouble, set_up_team, [
    :shared("/_calls/account/join"),
    :shared("/_calls/reset/*"),
  ])
}

test "no request breaks a rule or panics" (seed: request_search.Seed) with scenarios {
  set_time_limit(5m)
  request_search.run(play_after_trouble, seed, set_up_team)
}

test "only directors can tell what a member's email address is" with scenarios {
  set_time_limit(5m)
  two_worlds.run(play, worlds => {
    (admin, (bo, bo_id)) = (signed_in("admin"), invited("bo"))
    _ = admin.send(Server.projects.add(Setup { name: "Atlas", lead_id: bo_id }))
    _ = worlds.secretly_either(
      owner: admin,
      outsiders: [bo, anonymous()],
      () => admin.post_call(Server.people.invite("Ann", "ann@example.com", :member)),
      () => admin.post_call(Server.people.invite("Ann", "amy@example.com", :member)),
    )

    closing_call = Server.closing.close(first_week)
    expect [bo, anonymous(), admin].map(it => it.post_call(closing_call).status())
      == [403, 401, 200]
  })
}

// List what a lower role may use after `except`, so that a route that's added later is refused too.
const only_for_admins =
  "/_calls/people/* except /_calls/people/list /_calls/people/invite /_calls/people/withdraw"

// Starts with a project for each team that has been through trouble, and has worries. A week closes
// for everyone, so if a team's set-up did this, it would clear the other team's sealed colors.
fn play_after_trouble(scene: fn()) {
  play(() => {
    admin = signed_in("admin")
    lead_id = id_of(admin, "admin")
    worriers = ["Ann", "Bo", "Cy", "Di"].map(name => invited(name))
    ids = access_test.names.map(name => admin.send(Server.projects.add(Setup {
      name: "Old {name}",
      lead_id,
      member_ids: worriers.map(it => it.1),
    })))

    for i, color in [Color.green, :red] {
      change = Edit.of(none, some(DeclarationForm { color }))
      for id in ids {
        _ = admin.send(Server.check_in.declare(id, first_week + i, change))
        for (member, _) in worriers {
          member.send(Server.check_in.reply(id, first_week + i, :red, [:scope, :quality]))
        }
      }

      admin.send(Server.closing.close(first_week + i))
      skip_to(start_of(first_week + i + 1))
    }

    scene()
  })
}

// This is called for each of two teams, on one server. Each has a project of its own.
fn set_up_team(name: Str) -> Customer {
  (signed_out, admin) = (joined("old-{name}"), signed_in("admin"))
  expect signed_out.post("/_calls/sign_out", "").status() == 204
  (director, _) = invited("director-{name}", :director)
  (leaver, leaver_id) = invited("left-{name}", :director)
  ((lead, lead_id), (member, member_id)) = (invited("lead-{name}"), invited(name))

  troubled =
    director.send(Server.board.standings()).first_where(it => it.name == "Old {name}") else never
  was = read_setup(director, troubled.id)
  _ = director.send(Server.projects.update(troubled.id, Edit.of(was, Setup { ..was, lead_id })))
  follow_up_ids = [Worry.scope, :quality].map(worry => {
    director.send(Server.follow_ups.open(troubled.id, :worry(worry), "We'll help {name}."))
  })

  director.send(Server.projects.set_archived(troubled.id, true))

  // Adding, dropping and withdrawing only work once, so they come after any other change to the
  // team's access.
  id = director.send(Server.projects.add(Setup {
    name,
    lead_id,
    member_ids: [member_id, leaver_id],
  }))

  week = lead.send(Server.check_in.mine()).week
  declaration = DeclarationForm { color: :green, note: "All is well with {name}." }
  _ = lead.send(Server.check_in.declare(id, week, Edit.of(none, some(declaration))))
  for color in [Color.red, :amber] {
    member.send(Server.check_in.reply(id, week, color, [:scope, :quality]))
  }

  director.send(Server.follow_ups.drop(troubled.id, follow_up_ids[0], "Not for {name}."))
  gone_id = send_invitation(admin, "gone-{name}")
  ask_and_disable(admin, gone_id)
  admin.send(Server.disabling.enable(gone_id))
  admin.send(Server.people.withdraw(gone_id))

  shown = Seen.of(admin.send(Server.disabling.departure(leaver_id)))
  Customer {
    people: [lead, member],
    staff: [copy admin, copy director],  // They may see every project.
    staff_only: [
      "/_calls/people/*", "/_calls/projects/*", "/_calls/closing/*", "/_calls/reminders/*",
      "/_calls/follow_ups/*", "/_calls/disabling/*", "/_calls/waiting_changes/*",
    ],
    refused: [(signed_out, "/_calls/account/my_name"), (director, only_for_admins)],
    leavers: [(leaver, admin.new_call(Server.disabling.disable(leaver_id, shown)))],
  }
}
