// The board's table, with a row for each project.
import extra/data_table
import ../../share/history { ClosedWeek }
import ../../share/ranking { Standing }
import ../../share/weeks { Week }
import ./melon { ColorLabel, Mark, OfficialLabel, OfficialMark, WeekMelon }
import ./streak_list { StreakList }
import ./words

pub view RankingTable(standings: List<Standing>) {
  live columns = [
    data_table.column("name", "Project", sortable: false, cell_class: "wrap"),
    data_table.column("run", "Weeks running", has_data: false),
    data_table.column("lead", "Lead said", has_data: false),
    data_table.column("team", "Team said", has_data: false),
    data_table.column("strip", "Recent weeks, lead above team", has_data: false),
  ]
  live table = data_table.table(standings, it => it.id, @columns)
  live latest_week = standings.filter_map(it => it.recent.last()?.week).max()

  <data_table.Table table={@table} label="Ranking" class="ranking">
    view cell(standing, field) {
      match (field, copy standing.recent.last()) {
        ("name", _) => <Title
          standing={standing}
          rank={standing.rank_among(standings)}
          latest_week={@latest_week}
        />
        ("run", _) => <div>
          <Run standing={standing}/>
          if standing.needs_follow_up {
            <div><span class="badge unanswered">"Needs a follow-up"</span></div>
          }
        </div>
        ("lead", some(latest)) => <OfficialLabel closed={latest}/>
        ("team", some(latest)) => <ColorLabel color={latest.team} missing={words.no_answer}/>
        ("strip", some(_)) => <Strip recent={standing.recent}/>
        ("strip", none) => <span class="muted">"No closed weeks yet"</span>
        else => <span class="muted">"–"</span>
      }
    }
  </data_table.Table>
  if @table.page_count > 1 { <data_table.Footer table={@table}/> }
  if @latest_week is some(week) {
    <p class="muted">
      "These are the results for the week of {words.week_date(week)}. Each slice's rind is the lead's color, and its flesh is the team's."
      " If a lead declares nothing, the last color is carried over, with a pale rind and a hollow mark."
    </p>
    <p class="muted">
      "“On hold” means that too few replied in the latest week. Such a week neither adds to a run nor ends it, and nor does one before a project's first declaration."
      " Nor do too few replies change a worry's weeks."
    </p>
  }
}

view Title(standing: Standing, rank: Int?, latest_week: Week?) {
  live latest = standing.recent.last()

  <div class="title">
    <span class="rank">
      if rank is some(place) { "{place}" }
    </span>
    <WeekMelon closed={@latest} width={56}/>
    <div>
      <a href="/projects/{standing.id}">{standing.name}</a>
      <small class="muted">
        "Led by {standing.lead_name}"
        // A project that has just been restored has no result for the latest week.
        if @latest is some(closed) and closed.week != latest_week {
          ", as of {words.week_date(closed.week)}"
        }
      </small>
      <StreakList streaks={standing.streaks}/>
    </div>
  </div>
}

view Run(standing: Standing) {
  if standing.run == 0 {
    <span class="run muted">"–"</span>
  } else {
    <span class="run">
      <strong>{words.week_count(standing.run)}</strong>
      if standing.recent.last()?.gap() is none {
        " "
        <span class="badge">"on hold"</span>
      }
    </span>
  }
}

view Strip(recent: [ClosedWeek]) {
  <div class="strip">
    for closed in recent {
      summary = words.week_summary(closed)
      <span role="img" aria-label={summary} data-tip={summary} class.rosy={closed.is_rosy()}>
        <OfficialMark closed={closed}/>
        <Mark color={closed.team}/>
      </span>
    }
  </div>
}
