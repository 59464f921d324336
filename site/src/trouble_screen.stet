// A chart of all past trouble, with a bar for each head start that a team had.
import extra/data_table
import ../../share/trouble { Trouble, Verdict }
import ../../src/board { ProjectTrouble }
import ./layout { Shell }
import ./melon { ColorLabel }
import ./words

view TroubleScreen() at "/hindsight" in Shell {
  live found = await Server.board.troubles()

  <title>"Hindsight"</title>
  <main class="flow">
    <header>
      <hgroup>
        <h1>"Who saw it first?"</h1>
        <p>
          "Each time a lead's color got worse, and how long the team had already been saying so."
        </p>
      </hgroup>
    </header>
    if @found.is_empty() {
      <p class="empty">"No lead's color has got worse yet."</p>
    } else {
      <Totals troubles={@found.map(it => it.trouble)}/>
      <HeadStarts found={@found}/>
    }
  </main>
}

view Totals(troubles: [Trouble]) {
  live head_starts = troubles.filter_map(it => it.weeks_early())

  <dl class="stats">
    <div>
      <dt>"Team first"</dt>
      <dd>"{@head_starts.size}"</dd> if not @head_starts.is_empty() {
        <dd>
          "{(F64(@head_starts.sum()) / F64(@head_starts.size)).to_fixed(1)} weeks early on average"
        </dd>
      }
    </div>
    for verdict in [Verdict.together, :lead_first, :unknown] key words.verdict_text(verdict) {
      <div>
        <dt>{words.verdict_text(verdict)}</dt>
        <dd>"{troubles.count(it => it.verdict == verdict)}"</dd>
      </div>
    }
  </dl>
}

view HeadStarts(found: List<ProjectTrouble>) {
  live columns = [
    data_table.column("project_name", "Project"),
    data_table.column("date", "Week of", has_data: false),
    data_table.column("trouble.color", "Lead went to"),
    data_table.column("head_start", "Team's head start", has_data: false),
  ]
  live table = data_table.table(found, it => "{it.project_id} {it.trouble.week}", @columns)
  live longest = found.filter_map(it => it.trouble.weeks_early()).max() else 1

  <data_table.Table table={@table} label="Past trouble">
    view cell(row, field) {
      match field {
        "project_name" => <a href="/projects/{row.project_id}">{row.project_name}</a>
        "date" => "{words.week_date(row.trouble.week)}"
        "trouble.color" => <ColorLabel color={row.trouble.color}/>
        else => <Bar shown={row.trouble} longest={@longest}/>
      }
    }
  </data_table.Table>
  if @table.page_count > 1 { <data_table.Footer table={@table}/> }
}

view Bar(shown: Trouble, longest: Int) {
  <div class="head-start" class.muted={shown.weeks_early() is none}>
    <span>{words.verdict_text(shown.verdict)}</span>
    <div class="track">
      if shown.weeks_early() is some(weeks_early) {
        <div
          class="bar"
          data-color={shown.color.name}
          style.width="{100 * weeks_early / longest}%"
        ></div>
      }
    </div>
  </div>
}
