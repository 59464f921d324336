// Explains the app with made-up colors, since people only reply honestly if they trust it.
import ../../share/colors { Color, min_replies }
import ../../share/history { ClosedWeek }
import ./history_chart { HistoryChart }
import ./layout { Shell }
import ./melon { ColorLabel, Melon }
import ./words

view GuideScreen() at "/guide" in Shell {
  <title>"How it works"</title>
  <main class="flow">
    <header>
      <hgroup>
        <h1>"How it works"</h1>
        <p>
          "Like a watermelon, a project can be green on the outside and red all the way through."
        </p>
      </hgroup>
    </header>
    <div class="columns">
      <Step title="1. The lead declares" lead={:green} team={none}>
        "This is the project's official color. It stays sealed, so it can't sway anyone. If there's none, the last one is carried over."
      </Step>
      <Step title="2. The members reply" lead={none} team={:red}>
        "Each picks a color alone. Others can see how many have replied, but not who or what."
      </Step>
      <Step title="3. A director closes the week" lead={:green} team={:red}>
        "The middle reply appears beside the lead's color, and the replies are removed."
      </Step>
    </div>
    <Playground/>
    <h2>"A made-up project, three months on"</h2>
    <HistoryChart history={example_history}/>
    <h2>"What it can't hide"</h2>
    <p>
      "A red answer means that at least half of the replies were red. In a small team, people may be able to work out someone else's reply from their own. Whoever runs the server can read its disk."
    </p>
    <p>
      "A team is fixed from its first color of the week until the close. But a director can still pack it with made-up members before that, to read one person's color, or disable members to keep them from replying. So look at the names in your check-in before you reply."
    </p>
  </main>
}

view Step(title: Str, lead: Color?, team: Color?, children: view()) {
  <div class="card stack">
    <Melon lead={lead} team={team} width={72}/>
    <strong>{title}</strong>
    <p class="muted">children()</p>
  </div>
}

view Playground() {
  var replies: List<Color> = [:green, :green, :red]

  <h2>"Try the middle answer"</h2>
  <p>
    "It takes at least {min_replies} replies. When two share the middle, the gloomier one stands."
  </p>
  <div class="card stack">
    <div class="row">
      for color in Color.all {
        <button on.click={@replies.push(color)}>"Add {color.name}"</button>
      }
      <button class="ghost" on.click={@replies.clear()}>"Start again"</button>
    </div>
    <div class="row">
      for i, color in @replies.sorted_by(it => it.gloom) key i {
        <span class="reply" class.middle={@replies.size >= min_replies and i == @replies.size / 2}>
          <ColorLabel color={color}/>
        </span>
      }
    </div>
    <div class="row" role="status">
      <strong>"The team's answer:"</strong>
      <ColorLabel color={colors.team_answer(@replies)} missing={words.no_answer}/>
    </div>
  </div>
}

const example_start = 2966  // This is the week of November 2, 2026.

// The lead follows the team to amber after three weeks, and to red after two.
const example_history: List<ClosedWeek> = List.filled_by(13, i => ClosedWeek {
  week: example_start + i,
  lead: if i < 5 { Color.green } else if i < 11 { :amber } else { :red },
  team: if i < 2 { Color.green } else if i < 9 { :amber } else { :red },
})
