test "there's no answer with fewer than four replies" {
  expect team_answer(List.filled(each(0..4), Color.red)) is none
}

test "the answer is the middle reply, and not the commonest" {
  expect team_answer([:red, :green, :amber, :green, :red]) == :amber
}

test "of two middle replies, the gloomier stands" {
  expect team_answer([:green, :amber, :amber, :green]) == :amber
  expect team_answer([:red, :green, :green, :red]) == :red
  expect team_answer([:red, :green, :green, :green]) == :green
}

test "the answer is the one that sorting the replies would find" (replies: List<Color>) {
  sorted = replies.sorted_by(reply => Int(reply))
  expect team_answer(replies) == if sorted.size < 4 { none } else { some(sorted[sorted.size / 2]) }
}
