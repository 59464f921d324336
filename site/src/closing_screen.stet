// The screen on which a director follows the open week, and closes it.
import icons { Icon }
import locale
import router
import extra/data_table
import widgets/dialog
import widgets/toasts
import ../../share/colors { min_replies }
import ../../share/weeks { Week }
import ../../src/closing { OpenWeek, Turnout }
import ../../src/reminders
import ./layout { Shell }
import ./turnout { ReplyMeter, asked_count }
import ./words

view ClosingScreen() at "/week" in Shell {
  live open = await Server.closing.open_week()

  <title>"This week"</title>
  <main class="flow">
    if @open.projects.is_empty() {
      <h1>"This week"</h1>
      <p class="empty">"There's nothing to close until there's an active project."</p>
    } else {
      <header>
        <hgroup>
          <h1>"Week of {words.week_date(@open.week)}"</h1>
          <p>"Closing it reveals each lead's color beside the team's answer."</p>
          <p>{earliest_close(@open.week)}</p>
        </hgroup>
        <button on.click={await remind(@open.week)}>
          <Icon name={icons.mail}/>"Send a reminder"
        </button>
        <button class="primary" on.click={await close(copy @open)}>"Close the week"</button>
      </header>
      <Totals projects={@open.projects}/>
      <TurnoutTable projects={@open.projects}/>
    }
  </main>
}

fn earliest_close(week: Week) -> Text {
  "It can be closed from Monday, {words.week_date(week)}, 00:00 UTC."
}

fn remind(week: Week) {
  await Server.reminders.send(week)
  toasts.show("Anyone who hasn't checked in will get an email.", kind: :success)
}

// `shown` is a copy, so if another director closes it meanwhile, this can't close the next week.
fn close(shown: OpenWeek) {
  date = words.week_date(shown.week)
  detail = warnings(shown, weeks.week_of(Clock.now())).join(" ")
  if await dialog.confirm("Close the week of {date}?", detail: detail, accept: "Close and reveal") {
    await Server.closing.close(shown.week)
    toasts.show("The week of {date} is closed.", kind: :success)
    router.push("/")
  }
}

fn warnings(open: OpenWeek, current_week: Week) -> List<Text> {
  var found = List<Text>()

  // This only warns, since the device's clock may be wrong. The server decides.
  if open.week > current_week {
    found.push("That week hasn't begun yet. {earliest_close(open.week)}")
  }

  short = open.projects.filter(it => it.reply_count < min_replies).map(it => it.name)
  if not short.is_empty() { found.push("Too few have replied for {locale.list(short)}.") }

  silent = open.projects.filter(it => not it.is_declared).map(it => it.name)
  if not silent.is_empty() {
    found.push("No color has been declared for {locale.list(silent)}.")
  }

  found.push("Later replies will be refused, and the week can't be reopened.")
  found
}

view Totals(projects: [Turnout]) {
  live asked = projects.sum(it => asked_count(it.reply_count, it.team_size))

  <dl class="stats">
    <div>
      <dt>"Leads who have declared"</dt>
      <dd>"{projects.count(it => it.is_declared)} of {projects.size}"</dd>
    </div>
    <div>
      <dt>"Teams with enough replies"</dt>
      <dd>"{projects.count(it => it.reply_count >= min_replies)} of {projects.size}"</dd>
    </div>
    <div><dt>"Replies in"</dt><dd>"{projects.sum(it => it.reply_count)} of {@asked}"</dd></div>
  </dl>
}

view TurnoutTable(projects: List<Turnout>) {
  live columns = [
    data_table.column("name", "Project"),
    data_table.column("lead_name", "Lead"),
    data_table.column("is_declared", "Lead's color"),
    data_table.column("replies", "Team's replies", has_data: false),
  ]
  live table = data_table.table(projects, it => it.project_id, @columns, default_sort: "name")

  <data_table.Table table={@table} label="Turnout">
    view cell(project, field) {
      match field {
        "name" => {
          <a href="/projects/{project.project_id}">{project.name}</a>
          if project.has_waiting_change {
            " "
            <span class="badge">"Change waiting"</span>
          }
        }
        "is_declared" if project.is_declared => <span class="badge">
          <Icon name={icons.lock_keyhole}/>"Sealed"
        </span>
        "is_declared" => <span class="muted">"Not yet"</span>
        "replies" => <ReplyMeter reply_count={project.reply_count} team_size={project.team_size}/>
        else => "{@table.cell_text(project, field)}"
      }
    }
  </data_table.Table>
  if @table.page_count > 1 { <data_table.Footer table={@table}/> }
}
