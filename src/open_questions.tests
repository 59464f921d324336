// Each test shows a harm that the rules allow today, and that NOTES.md asks the owner about. When a
// question is answered, turn its test into one of the new rule.
import calls { Edit }
import server/scenarios { wait }
import ../share/colors { Color }
import ./board
import ./check_in { DeclarationForm }
import ./main { play }
import ./office { Office, first_week }
import ./people { invited }
import ./projects
import ./closing

with scenarios

test "a director with three accounts of their own can read one member's color" {
  secret = each(Color.all)
  play(() => {
    acme = Office()
    (atlas, puppets) = (acme.add_project("Atlas"), ["Pa", "Pe", "Po"].map(name => invited(name)))
    acme.reply(atlas, [secret])
    acme.set_team(atlas, acme.lena_id, puppets.map(it => it.1))
    for i, color in [Color.green, :green, :red] {
      puppets[i].0.send(Server.check_in.reply(atlas, first_week, color))
    }

    acme.set_team(atlas, acme.lena_id, acme.member_ids)
    acme.close()
    expect acme.history(atlas).map(it => (it.team, it.reply_count, it.team_size))
      == [(some(secret), 4, 4)]
  })
}

test "a director can discard a project's week by archiving it over the close" {
  play(() => {
    acme = Office()
    (atlas, _) = (acme.add_project("Atlas"), acme.add_project("Beacon"))
    acme.declare(atlas, :green)
    acme.reply(atlas, [:red, :red, :red, :red])
    acme.dana.send(Server.projects.set_archived(atlas, true))
    acme.close()
    acme.dana.send(Server.projects.set_archived(atlas, false))
    expect acme.history(atlas).is_empty()
  })
}

test "someone who is lead for a minute can replace the lead's color, and count on both sides" {
  play(() => {
    acme = Office()
    atlas = acme.add_project("Atlas")
    acme.declare(atlas, :red)
    acme.reply(atlas, [:red, :red, :green, :green])
    acme.set_team(atlas, acme.member_ids[0], acme.member_ids[1..])
    change = Edit.of(none, some(DeclarationForm { color: :green }))
    _ = acme.members[0].send(Server.check_in.declare(atlas, first_week, change))
    acme.set_team(atlas, acme.lena_id, acme.member_ids)
    acme.close()
    expect acme.dana.send(Server.board.standings()) is [shown]
      and shown.lead_name == "Lena"
      and shown.run == 1
  })
}

test "runs and head starts can be weeks long after a few minutes" {
  play(() => {
    acme = Office()
    atlas = acme.add_project("Atlas")
    wait(24h * 28)
    for color in [Color.green, :amber, :amber, :amber, :amber] {
      acme.declare(atlas, color)
      acme.reply(atlas, [:red, :red, :red, :red])
      acme.dana.send(Server.closing.close(acme.week()))
    }

    expect acme.dana.send(Server.board.troubles())[0].trouble.verdict == :team_first(4)
    expect acme.dana.send(Server.board.standings())[0].run == 5
    expect acme.week() == first_week + 8  // That's four weeks from now.
  })
}
