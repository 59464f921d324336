import calls { Edit }
import server/access_test { Customer }
import server/request_search
import server/scenarios { anonymous }
import server/two_worlds
import ./account { joined, signed_in }
import ./check_in { DeclarationForm }
import ./main { play }
import ./people { invited }
import ./projects { Setup }

// This fails if a team can see or change what's another's, or use what's only for directors. It
// finds each export by itself.
test "each route keeps teams apart" with scenarios {
  set_time_limit(5m)
  access_test.run(play, set_up_team, [
    :shared("/_calls/account/join"),
    :shared("/_calls/reset/*"),
  ])
}

test "no request breaks a rule or panics" (seed: request_search.Seed) with scenarios {
  set_time_limit(5m)
  request_search.run(play, seed, set_up_team)
}

test "only directors can tell what a member's email address is" with scenarios {
  set_time_limit(5m)
  two_worlds.run(play, worlds => {
    (admin, (bo, _)) = (signed_in("admin"), invited("bo"))
    _ = worlds.secretly_either(
      owner: admin,
      outsiders: [bo, anonymous()],
      () => admin.post_call(Server.people.invite("Ann", "ann@example.com", :member)),
      () => admin.post_call(Server.people.invite("Ann", "amy@example.com", :member)),
    )
  })
}

// List what a lower role may use after `except`, so that a route that's added later is refused too.
const only_for_admins = """
  /_calls/people/* except /_calls/people/list /_calls/people/invite /_calls/people/withdraw
  /_calls/people/set_disabled
  """

// This is called for each of two teams, on one server. Each has a project of its own.
fn set_up_team(name: Str) -> Customer {
  (signed_out, admin) = (joined("old-{name}"), signed_in("admin"))
  expect signed_out.post("/_calls/sign_out", "").status() == 204
  (director, _) = invited("director-{name}", :director)
  (leaver, leaver_id) = invited("left-{name}", :director)
  ((lead, lead_id), (member, member_id)) = (invited("lead-{name}"), invited(name))

  id = director.send(Server.projects.add(Setup {
    name,
    lead_id,
    member_ids: [member_id, leaver_id],
  }))

  week = lead.send(Server.check_in.mine()).week
  declaration = DeclarationForm { color: :green, note: "All is well with {name}." }
  _ = lead.send(Server.check_in.declare(id, week, Edit.of(none, some(declaration))))
  member.send(Server.check_in.reply(id, week, :red))
  old_id = director.send(Server.projects.add(Setup { name: "Old {name}", lead_id }))
  director.send(Server.projects.set_archived(old_id, true))

  Customer {
    people: [lead, member],
    staff: [copy admin, copy director],  // They may see every project.
    staff_only: [
      "/_calls/people/*", "/_calls/projects/*", "/_calls/closing/*", "/_calls/reminders/*",
    ],
    refused: [(signed_out, "/_calls/account/my_name"), (director, only_for_admins)],
    leavers: [(leaver, admin.new_call(Server.people.set_disabled(leaver_id, true)))],
  }
}
