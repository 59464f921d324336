// Shows how many have replied. The seeds fill from the left, and don't stand for particular people.
import ../../share/colors { min_replies }

const max_seeds = 12

// How many could have replied. Earlier releases let someone reply and then leave, so old data can
// have more replies than members.
pub fn asked_count(reply_count: Int, team_size: Int) -> Int { max(reply_count, team_size) }

pub fn turnout_text(reply_count: Int, team_size: Int) -> Text {
  "{reply_count} of {asked_count(reply_count, team_size)}"
}

pub view ReplyMeter(reply_count: Int, team_size: Int) {
  <span class="meter">
    if team_size <= max_seeds {
      <span class="seeds" aria-hidden="true">
        for i in 0..asked_count(reply_count, team_size) { <i class.filled={i < reply_count}></i> }
      </span>
    }
    <span>
      {turnout_text(reply_count, team_size)}
      if reply_count < min_replies { ", needs {min_replies - reply_count} more" }
    </span>
  </span>
}
