// Each test shows a harm that the rules allow today, and that NOTES.md asks the owner about. When a
// question is answered, turn its test into one of the new rule.
import calls { Edit }
import server/scenarios { wait }
import ../share/colors { Color }
import ./board
import ./main { play }
import ./office { Office, first_week }
import ./closing

with scenarios

test "runs and head starts can be weeks long after a few minutes" {
  play(() => {
    acme = Office()
    atlas = acme.add_project("Atlas")
    wait(24h * 28)
    for color in [Color.green, :amber, :amber, :amber, :amber] {
      acme.declare(atlas, color)
      acme.reply(atlas, [:red, :red, :red, :red])
      acme.dana.send(Server.closing.close(acme.week()))
    }

    expect acme.dana.send(Server.board.troubles())[0].trouble.verdict == :team_first(4)
    expect acme.dana.send(Server.board.standings())[0].run == 5
    expect acme.week() == first_week + 8  // That's four weeks from now.
  })
}
