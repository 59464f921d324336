// The three colors, and how a team's replies become its one answer.

pub table Color | label: Str | gloom: Int | meaning: Str {
  green         | "Green"    | 0          | "On track"
  amber         | "Amber"    | 1          | "At risk"
  red           | "Red"      | 2          | "Off track"
}

// The other claims compare colors by their gloom, as the code does.
claim Color.green.gloom < Color.amber.gloom < Color.red.gloom

// With fewer replies than this, the middle one would say too much about each person.
pub const min_replies = 4

// Returns the middle reply, or the gloomier of the two in the middle. It's none if too few replied.
pub fn team_answer(replies: [Color]) -> Color? {
  claim (result is none) == (replies.size < 4)

  // At least half of the team is as gloomy as its answer, and fewer than half is gloomier.
  claim if result is some(answer) {
    2 * replies.count(reply => reply.gloom >= answer.gloom) >= replies.size
      and 2 * replies.count(reply => reply.gloom > answer.gloom) < replies.size
  }

  // A lone worrier doesn't show, and nor does a lone optimist.
  claim if replies.count(reply => reply != :green) <= 1 { result is none or result == :green }
  claim if replies.count(reply => reply != :red) <= 1 { result is none or result == :red }

  if replies.size < min_replies { return none }
  if 2 * replies.count(reply => reply == :red) >= replies.size { return :red }
  if 2 * replies.count(reply => reply != :green) >= replies.size { return :amber }
  :green
}
