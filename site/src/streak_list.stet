// The worries that have a streak.
import ../../share/streaks { Streak }
import ./words

pub view StreakList(streaks: [Streak]) {
  if not streaks.is_empty() {
    <div class="streaks">
      <span class="muted">"The team's worries:"</span>
      <ul class="row" aria-label="Worries">
        for streak in streaks {
          <li class="badge">"{streak.worry.label}, {words.week_count(streak.weeks)}"</li>
        }
      </ul>
    </div>
  }
}
