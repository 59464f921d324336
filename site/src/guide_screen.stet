// Explains the app with made-up colors, since people only reply honestly if they trust it.
import ../../share/colors { Color, min_replies }
import ../../share/history { ClosedWeek }
import ./history_chart { HistoryChart }
import ./layout { Shell }
import ./melon { ColorLabel, Melon }
import ./words

view GuideScreen() at "/guide" in Shell {
  <title>"How it works"</title>
  <main class="flow">
    <header>
      <hgroup>
        <h1>"How it works"</h1>
        <p>
          "Like a watermelon, a project can be green on the outside and red all the way through."
        </p>
      </hgroup>
    </header>
    <div class="columns">
      <Step title="1. The lead declares" lead={:green} team={none}>
        "This is the project's official color. It stays sealed, so it can't sway anyone. If there's none, the last one is carried over."
      </Step>
      <Step title="2. The members reply" lead={none} team={:red}>
        "Each picks a color alone, and may tick up to two worries. Others can see how many have replied, but not who or what."
      </Step>
      <Step title="3. A director closes the week" lead={:green} team={:red}>
        "The middle reply appears beside the lead's color, and the replies are removed."
      </Step>
    </div>
    <Playground/>
    <h2>"A made-up project, three months on"</h2>
    <HistoryChart history={example_history}/>
    <h2>"Worries"</h2>
    <p>
      "With any color, a member may tick up to two of Schedule, Scope, Quality, Staffing, Dependencies and Direction. They're sealed and replaced with the reply. The result shows a worry if at least four replied, and at least two of them, and at least a third, ticked it. It never says who, or how many."
    </p>
    <p>
      "“Staffing, 3 weeks” is a streak: three results running have shown it. A week with too few replies neither adds to a streak nor ends it."
    </p>
    <h2>"Follow-ups"</h2>
    <p>
      "A director can say what will be done about a worry that has a streak, or about the gap while the lead is more cheerful. Everyone on the project sees that on its page and in their check-in. The board says “Needs a follow-up” once a run or a streak reaches three weeks with none open."
    </p>
    <p>
      "A week is good if the team has an answer, and the worry doesn't show or, for the gap, the lead isn't more cheerful. Two good weeks with no bad one between them clear a follow-up, and too few replies count neither way. A director can drop one, with a reason, but nobody can clear it by hand or reword it."
    </p>
    <h2>"When someone leaves"</h2>
    <p>
      "A director disables them, which signs them out and takes them off every project that they're a member of or due to join, even an archived one. If a project already has a color for the week, they stay on it until the close, and any reply of theirs counts. Past results don't change."
    </p>
    <p>
      "A project that they lead, or are due to lead, keeps them until a director chooses someone else. While they're disabled, they can't be added to a project or made its lead. Enabling them again puts them back on no project."
    </p>
    <h2>"What it can't hide"</h2>
    <p>
      "A red answer means that at least half of the replies were red. In a small team, people may be able to work out someone else's reply from their own. Whoever runs the server can read its disk."
    </p>
    <p>
      "A worry that shows had at least two ticks, so if four replied and you didn't tick it, at least two of the other three did. If you ticked one that's missing from a result with four to six replies, you know that nobody else did. Four worries from four replies had exactly two ticks each. People who compare their ticks, or weeks with different members, may work out someone else's."
    </p>
    <p>
      "A team is fixed from its first color of the week until the close. But a director can still pack it with made-up members before that, to read one person's color and worries, or disable members to keep them from replying. So look at the names in your check-in before you reply."
    </p>
  </main>
}

view Step(title: Str, lead: Color?, team: Color?, children: view()) {
  <div class="card stack">
    <Melon lead={lead} team={team} width={72}/>
    <strong>{title}</strong>
    <p class="muted">children()</p>
  </div>
}

view Playground() {
  var replies: List<Color> = [:green, :green, :red]

  <h2>"Try the middle answer"</h2>
  <p>
    "It takes at least {min_replies} replies. When two share the middle, the gloomier one stands."
  </p>
  <div class="card stack">
    <div class="row">
      for color in Color.all {
        <button on.click={@replies.push(color)}>"Add {color.name}"</button>
      }
      <button class="ghost" on.click={@replies.clear()}>"Start again"</button>
    </div>
    <div class="row">
      for i, color in @replies.sorted_by(it => it.gloom) key i {
        <span class="reply" class.middle={@replies.size >= min_replies and i == @replies.size / 2}>
          <ColorLabel color={color}/>
        </span>
      }
    </div>
    <div class="row" role="status">
      <strong>"The team's answer:"</strong>
      <ColorLabel color={colors.team_answer(@replies)} missing={words.no_answer}/>
    </div>
  </div>
}

const example_start = 2966  // This is the week of November 2, 2026.

// The lead follows the team to amber after three weeks, and to red after two.
const example_history: List<ClosedWeek> = List.filled_by(13, i => ClosedWeek {
  week: example_start + i,
  lead: if i < 5 { Color.green } else if i < 11 { :amber } else { :red },
  team: if i < 2 { Color.green } else if i < 9 { :amber } else { :red },
})
