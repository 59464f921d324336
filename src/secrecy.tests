// Each test but the last plays a scene twice, changing only a secret, and fails if any route then
// sends an outsider something different. That includes the mutations, and any route that's added
// later.
import calls { Edit }
import server/scenarios { Reply, TestClient, anonymous }
import server/two_worlds
import ./account { joined, signed_in }
import ./check_in { DeclarationForm }
import ./main { play }
import ./office { Office, first_week }
import ./people { invited, send_invitation }

with scenarios

fn post_reply(member: TestClient, project_id: Str, color: Color) -> Reply {
  member.post_call(Server.check_in.reply(project_id, first_week, color))
}

fn post_declaration(lead: TestClient, project_id: Str, color: Color) -> Reply {
  change = Edit.of(none, some(DeclarationForm { color, note: color.meaning }))
  lead.post_call(Server.check_in.declare(project_id, first_week, change))
}

// two_worlds only finds an id for people.withdraw if an outsider has used one.
fn withdraw_someone(director: TestClient) {
  director.send(Server.people.withdraw(send_invitation(signed_in("admin"), "Ned")))
}

test "of three replies, nobody learns who sent one or its color, even after the close" {
  set_time_limit(5m)
  is_closed = each(false, true)
  two_worlds.run(play, worlds => {
    acme = Office()
    atlas = acme.add_project("Atlas")
    _ = worlds.secretly_either(
      owner: acme.members[2],
      outsiders: [signed_in("admin"), acme.lena, acme.members[0]],
      () => post_reply(acme.members[2], atlas, :red),
      () => post_reply(acme.members[3], atlas, :green),
    )
    acme.reply(atlas, [:green, :red])
    acme.declare(atlas, :green)
    _ = acme.members[2].send(Server.check_in.mine())
    if is_closed { acme.close() }
    withdraw_someone(signed_in("admin"))
  })
}

test "of four replies, the close reveals nothing but the middle one" {
  set_time_limit(5m)
  two_worlds.run(play, worlds => {
    var acme = Office()
    (ed, ed_id) = invited("Ed")
    acme.member_ids.push(ed_id)
    atlas = acme.add_project("Atlas")
    _ = worlds.secretly_either(
      owner: ed,
      outsiders: [acme.dana, acme.lena],
      () => post_reply(ed, atlas, :red),
      () => post_reply(acme.members[3], atlas, :green),
    )
    acme.reply(atlas, [:amber, :amber, :green])
    acme.declare(atlas, :green)
    _ = ed.send(Server.check_in.mine())
    acme.close()
    withdraw_someone(acme.dana)
  })
}

// Staffing has three ticks in one world and two in the other, and Scope has one or none.
test "nobody learns a member's worries, or how many ticked one, even after the close" {
  set_time_limit(5m)
  is_closed = each(false, true)
  two_worlds.run(play, worlds => {
    var acme = Office()
    (ed, ed_id) = invited("Ed")
    acme.member_ids.push(ed_id)
    (atlas, di) = (acme.add_project("Atlas"), acme.members[3])
    _ = worlds.secretly_either(
      owner: ed,
      outsiders: [acme.dana, acme.lena],
      () => ed.post_call(Server.check_in.reply(atlas, first_week, :red, [:staffing, :scope])),
      () => di.post_call(Server.check_in.reply(atlas, first_week, :red)),
    )
    acme.tick(atlas, [[:staffing, :quality], [:staffing], [:quality]])
    acme.declare(atlas, :green)
    _ = ed.send(Server.check_in.mine())
    if is_closed { acme.close() }
    withdraw_someone(acme.dana)
  })
}

test "nobody else learns the lead's color or note before the close" {
  set_time_limit(5m)
  two_worlds.run(
    play,
    worlds => {
      acme = Office()
      atlas = acme.add_project("Atlas")
      _ = worlds.secretly_either(
        owner: acme.lena,
        outsiders: [acme.dana, acme.members[0]],
        () => post_declaration(acme.lena, atlas, :green),
        () => post_declaration(acme.lena, atlas, :red),
      )
      acme.reply(atlas, [:green])
      withdraw_someone(acme.dana)
    },
    except: ["POST /_calls/closing/close"],
  )
}

test "someone who isn't on a project learns nothing of its closed weeks" {
  set_time_limit(5m)
  two_worlds.run(play, worlds => {
    var acme = Office()
    atlas = acme.add_project("Atlas")
    _ = worlds.secretly_either(
      owner: acme.lena,
      outsiders: [joined("mal"), anonymous()],
      () => post_declaration(acme.lena, atlas, :green),
      () => post_declaration(acme.lena, atlas, :red),
    )
    acme.play_weeks([(atlas, "-R", "RR")])
  })
}

const mutations = """
  account/change_password account/join account/sign_in check_in/declare check_in/reply closing/close
  disabling/disable disabling/enable people/invite people/set_role people/withdraw projects/add
  projects/set_archived projects/update reminders/send reset/send_link reset/set_password
  follow_ups/drop follow_ups/open
  """

// These aren't passed the State, so the proofs can't change it under them.
const account_queries = "account/is_admin account/is_director people/list"
const library_routes = "live session sign_out /* /assets/* /healthz"

// If this fails for a new query, add it to `Query`, and not to these lists.
test "the proofs leave out no query" {
  play(() => {
    served = scenarios.served_routes().map(((_, path)) => path.replace("/_calls/", ""))
    others = "{mutations} {account_queries} {library_routes}"
    queries = served.filter(route => not others.words().list().has(route))
    expect queries.sorted() == Query.all.map(it => "{it.route}").sorted()
  })
}
