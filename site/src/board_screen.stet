// The first screen, which ranks the projects that the user may see.
import icons { Icon }
import locale
import ../../share/ranking { Standing }
import ../../src/account
import ../../src/board
import ../../src/check_in { CheckIn }
import ./layout { Shell }
import ./melon { Melon }
import ./ranking_table { RankingTable }
import ./words

view BoardScreen() at "/" in Shell {
  live standings = await Server.board.standings()
  live archive = await Server.board.archive()
  live is_director = await Server.account.is_director()
  live mine = await Server.check_in.mine()

  <main class="flow">
    <header>
      <hgroup>
        <h1>
          if @is_director { "The board" } else { "Your projects" }
        </h1>
        <p>"Ranked by how many weeks running the lead has been more cheerful than the team."</p>
      </hgroup>
      if @is_director {
        <a class="button" href="/new-project"><Icon name={icons.plus}/>"New project"</a>
      }
    </header>
    <CheckInPrompt mine={@mine}/>
    if @standings.is_empty() {
      <NoProjects is_director={@is_director}/>
    } else {
      <Totals standings={@standings}/>
      <RankingTable standings={@standings}/>
    }
    if not @archive.is_empty() {
      <section>
        <h2>"Archived"</h2>
        <div class="row archive">
          for project in @archive { <a href="/projects/{project.id}">{project.name}</a> }
        </div>
      </section>
    }
  </main>
}

view CheckInPrompt(mine: CheckIn) {
  live waiting = mine.questions.filter(it => not it.is_answered).map(it => it.name)

  if not @waiting.is_empty() {
    <div class="card row prompt">
      <p>"We still need your color for {locale.list(@waiting)}."</p>
      <a class="button primary end" href="/check-in">"Check in now"</a>
    </div>
  }
}

view NoProjects(is_director: Bool) {
  <div class="empty">
    <Melon lead={:green} team={:red} width={96}/>
    if is_director {
      <h2>"Nothing to slice yet"</h2>
      <p>
        <a href="/people">"Invite your people"</a>
        ", and then add a project with its lead and members."
      </p>
    } else {
      <h2>"You aren't on a project yet"</h2>
      <p>"Ask a director to add you to one, and it will appear here."</p>
    }
    <a class="button" href="/guide">"See how it works"</a>
  </div>
}

view Totals(standings: [Standing]) {
  live latest = standings.filter_map(it => it.recent.last())

  <dl class="stats">
    <div>
      <dt>"Lead more cheerful"</dt>
      <dd>"{@latest.count(it => it.is_rosy())} of {standings.size}"</dd>
    </div>
    <div>
      <dt>"Green outside, red inside"</dt>
      <dd>"{@latest.count(it => it.official() == :green and it.team == :red)}"</dd>
    </div>
    <div>
      <dt>"Longest current run"</dt>
      <dd>{words.week_count(standings.first()?.run else 0)}</dd>
    </div>
    <div>
      <dt>"Too few replies"</dt>
      <dd>"{@latest.count(it => it.team is none)}"</dd>
    </div>
  </dl>
}
