// A chart of the lead's color and the team's, week by week. Under it, a flag marks each trouble,
// and a bar leads back to when the team first saw it.
import ../../share/colors { Color }
import ../../share/history { ClosedWeek }
import ../../share/trouble { Trouble }
import ../../share/weeks { Week }
import ./melon { ColorLabel, color_name }
import ./words

// Heights are in pixels and widths in percent, so the chart stretches and its text doesn't.
const height = 316
const row_height = 64
const min_column_width = 56
const dates_y = 210

// The offsets keep the two lines apart when they agree.
table Voice | offset: Int {
  lead      | -8
  team      | 8
}

fn Voice.color_in(self, closed: ClosedWeek) -> Color? {
  if self is :lead { closed.official() } else { closed.team }
}

fn row_y(color: Color) -> Int { row_height * color.gloom + row_height / 2 }
fn column_width(history: [ClosedWeek]) -> F64 { 100.0 / F64(history.size) }

fn column_x(history: [ClosedWeek], week: Week, columns_back: Int = 0) -> F64 {
  (F64(history.partition_point(it => it.week < week) - columns_back) + 0.5) * column_width(history)
}

pub view HistoryChart(history: [ClosedWeek]) {
  live troubles = trouble.troubles_in(history)

  <figure class="card">
    <figcaption>
      <h2>"Did the team see it coming?"</h2>
      <p class="muted">{words.track_record(@troubles)}</p>
    </figcaption>
    <div class="plot" style.--week-width="{min_column_width}px" style.--week-count="{history.size}">
      <div class="axis" aria-hidden="true">
        for color in Color.all {
          <div style.height="{row_height}px"><ColorLabel color={color}/></div>
        }
      </div>
      <div class="scroller" tabindex="0" role="group" aria-label="Chart">
        <svg height={height} role="img" aria-label="The lead's color and the team's, by week">
          for color in Color.all {
            <line class="grid" x1="0" x2="100%" y1={row_y(color)} y2={row_y(color)}/>
          }
          for closed in history { <Column history={history} closed={closed}/> }
          for it in @troubles { <Flag history={history} flagged={it}/> }
          for voice in Voice.all { <Series history={history} voice={voice}/> }
        </svg>
      </div>
      <div class="earlier muted" aria-hidden="true"><p>"← Scroll for earlier weeks"</p></div>
    </div>
    <Legend/>
  </figure>
}

view Column(history: [ClosedWeek], closed: ClosedWeek) {
  live x = column_x(history, closed.week)
  live width = column_width(history)

  if closed.is_rosy() and closed.official() is some(lead) and closed.team is some(team) {
    <rect
      class="gap"
      x="{@x - @width / 2.0}%"
      width="{@width}%"
      y={row_y(lead)}
      height={row_y(team) - row_y(lead)}
    />
  }
  <text class="date" x="{@x}%" y={dates_y}>{words.short_week_date(closed.week)}</text>
}

// The line breaks at a week with no color, so that it doesn't suggest one.
view Series(history: [ClosedWeek], voice: Voice) {
  <g class={voice.name}>
    for i, closed in history {
      color = voice.color_in(closed) else continue
      (x, y) = (column_x(history, closed.week), row_y(color) + voice.offset)
      if history.get(i + 1) is some(next) and voice.color_in(next) is some(next_color) {
        <line
          x1="{x}%"
          y1={y}
          x2="{column_x(history, next.week)}%"
          y2={row_y(next_color) + voice.offset}
        />
      }
      <circle
        cx="{x}%"
        cy={y}
        r="5.5"
        class.carried={voice is :lead and closed.is_carried()}
        data-color={color_name(color)}
        data-tip={words.week_summary(closed)}
      />
    }
  </g>
}

// Amber's flags and red's have a lane each, since their bars can overlap. A label takes two lines,
// so that it stays inside its week's column, and shows whenever that does.
view Flag(history: [ClosedWeek], flagged: Trouble) {
  live x = column_x(history, flagged.week)
  live y = if flagged.color is :red { 278 } else { 230 }

  <g class="flag" data-color={color_name(flagged.color)}>
    <line class="pole" x1="{@x}%" x2="{@x}%" y1={row_y(flagged.color)} y2={dates_y - 16}/>
    <line class="pole" x1="{@x}%" x2="{@x}%" y1={dates_y + 8} y2={@y}/>
    if flagged.weeks_early() is some(weeks_early) {
      <line
        class="head-start"
        x1="{column_x(history, flagged.week, columns_back: weeks_early)}%"
        x2="{@x}%"
        y1={@y}
        y2={@y}
      />
    }
    <circle cx="{@x}%" cy={@y} r="6"/>
    label = words.verdict_text(flagged.verdict)
    (first_line, last_word) = label.cut_last(' ')
    <text x="{@x}%" y={@y + 19}>
      "{first_line} "
      <tspan x="{@x}%" dy="13">{last_word else ""}</tspan>
    </text>
  </g>
}

view Legend() {
  <div class="row legend muted">
    <span><i class="key-lead"></i>"Lead"</span>
    <span><i class="key-carried"></i>"Lead's color carried over"</span>
    <span><i class="key-team"></i>"Team"</span>
    <span><i class="key-gap"></i>"Lead more cheerful"</span>
    <span>
      <i class="key-head-start"></i>"The team's head start, before the lead's color got worse"
    </span>
  </div>
}
