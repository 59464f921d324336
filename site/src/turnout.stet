// Shows how many have replied. The seeds fill from the left, and don't stand for particular people.
import ../../share/colors { min_replies }
import ./words

const max_seeds = 12

pub view ReplyMeter(reply_count: Int, team_size: Int) {
  <span class="meter">
    if team_size <= max_seeds {
      <span class="seeds" aria-hidden="true">
        for i in 0..max(reply_count, team_size) { <i class.filled={i < reply_count}></i> }
      </span>
    }
    <span>
      {words.turnout(reply_count, team_size)}
      if reply_count < min_replies { ", needs {min_replies - reply_count} more" }
    </span>
  </span>
}
