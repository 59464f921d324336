// One project's latest result, its history and its people.
import avatar { Avatar }
import icons { Icon }
import extra/data_table
import widgets/menus
import ../../share/history { ClosedWeek }
import ../../share/streaks { Streak, streaks_in }
import ../../share/trouble
import ../../src/account
import ../../src/board { Asked, Report }
import ./follow_up_list { FollowUps }
import ./history_chart { HistoryChart }
import ./layout { Shell }
import ./melon { ColorLabel, OfficialLabel, WeekMelon }
import ./streak_list { StreakList }
import ./turnout { turnout_text }
import ./waiting_changes { WaitingChanges }
import ./words

view ProjectScreen(id: Text) at "/projects/{id}" in Shell {
  live report = await Server.board.report(id)
  live is_director = await Server.account.is_director()

  <title>{@report.name}</title>
  <main class="flow">
    <header>
      <hgroup><h1>{@report.name}</h1><p>{@report.goal}</p></hgroup>
      if @is_director {
        <a class="button" href="/projects/{id}/edit">"Edit project"</a>
      }
    </header>
    if @is_director { <WaitingChanges id={id}/> }
    if @report.is_archived {
      <p class="alert">"This project has been archived, and takes no more replies."</p>
    }
    if @report.weeks.last() is some(latest) {
      <LatestResult
        latest={latest}
        run={history.rosy_run(@report.weeks)}
        worries={streaks_in(@report.weeks)}
      />
      <HistoryChart history={@report.weeks}/>
      <FollowUps report={@report} is_director={@is_director}/>
      <WeekTable weeks={@report.weeks} asked={@report.asked}/>
    } else {
      <p class="empty">"Its colors will appear here once a director has closed a week."</p>
    }
    <Team report={@report}/>
  </main>
}

view LatestResult(latest: ClosedWeek, run: Int, worries: [Streak]) {
  <div class="latest">
    <WeekMelon closed={latest} width={168}/>
    <div>
      <p class="muted">"Week of {words.week_date(latest.week)}"</p>
      <h2>{headline(latest, run)}</h2>
      <div class="row">
        <span>"Lead: " <OfficialLabel closed={latest}/></span>
        <span>"Team: " <ColorLabel color={latest.team} missing={words.no_answer}/></span>
      </div>
      <StreakList streaks={worries}/>
      if not latest.note.is_blank() { <p class="muted">"The lead's note: “{latest.note}”"</p> }
    </div>
  </div>
}

fn headline(latest: ClosedWeek, run: Int) -> Text {
  match latest.gap() {
    none if run > 0 => "A color is missing, so the run stays at {words.week_count(run)}."
    none => "A color is missing, so there's nothing to compare."
    some(0) => "The lead and the team agree."
    some(gap) if gap < 0 => "The lead is more worried than the team."
    some(_) if run == 1 => "The lead is more cheerful than the team."
    some(_) => "The lead has been more cheerful for {run} weeks running."
  }
}

view WeekTable(weeks: List<ClosedWeek>, asked: [Asked]) {
  live columns = [
    data_table.column("date", "Week of", has_data: false),
    data_table.column("lead", "Lead said", sortable: false),
    data_table.column("team", "Team said", sortable: false),
    data_table.column("replies", "Replies", has_data: false),
    data_table.column("asked", "Asked", has_data: false),
    data_table.column("trouble", "Who saw it first", has_data: false),
    data_table.column("shown", "Worries", cell_class: "wrap", has_data: false),
    data_table.column("note", "Lead's note", sortable: false, cell_class: "wrap"),
  ]
  live table = data_table.table(weeks.reversed(), it => "{it.week}", @columns)
  live troubles = trouble.troubles_in(weeks)

  <h2>"Week by week"</h2>
  <data_table.Table table={@table} label="Closed weeks">
    view cell(closed, field) {
      match field {
        "date" => "{words.week_date(closed.week)}"
        "lead" => <OfficialLabel closed={closed}/>
        "team" => <ColorLabel color={closed.team} missing={words.no_answer}/>
        "replies" => "{turnout_text(closed.reply_count, closed.team_size)}"
        "asked" => if asked.first_where(it => it.week == closed.week) is some(found) {
          <AskedButton asked={found}/>
        }
        "trouble" => if @troubles.first_where(it => it.week == closed.week) is some(found) {
          if found.verdict is :team_first(_) { "Team, " }
          {words.verdict_text(found.verdict)}
        }
        "shown" => "{closed.worries.map(it => it.label).join(", ")}"
        else => "{closed.note}"
      }
    }
  </data_table.Table>
  if @table.page_count > 1 { <data_table.Footer table={@table}/> }
}

view AskedButton(asked: Asked) {
  live title = "Who was asked in the week of {words.week_date(asked.week)}"

  <menus.Popover class="ghost icon small" aria-label={@title} popup_label={@title}>
    view label() { <Icon name={icons.users}/> }
    <div class="roster">
      <strong>"Who was asked"</strong>
      <p>{words.roster(asked.lead_name, asked.member_names)}</p>
    </div>
  </menus.Popover>
}

view Team(report: Report) {
  <h2>"Who's on it"</h2>
  <ul class="row people">
    <li>
      <Avatar name={report.lead_name}/>
      <span class="name">{report.lead_name}</span>
      <span class="badge">"Lead"</span>
    </li>
    for i, name in report.member_names key i {
      <li><Avatar name={name}/><span class="name">{name}</span></li>
    }
  </ul>
}
