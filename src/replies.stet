// The members' replies. Their table is hidden from other modules, and nothing here gives out a
// color or a worry.
part of state

// A second reply replaces the first, so nobody is counted twice. It's saved under the week that its
// sender named, so the rules would refuse a late one.
pub fn State.put_reply(
  edit self,
  tx: saved_state.Tx,
  week: Week,
  project_id: Str,
  color: Color,
  ticks: Ticks,
) {
  @replies.put((week, project_id, tx.user_id), seal(tx.user_id, color, ticks))
}

fn seal(member_id: Str, color: Color, ticks: [Worry]) -> Reply {
  Reply { color: Private(member_id, color), worries: ticks.map(it => Private(member_id, it)) }
}

pub fn State.has_replied(self, project_id: Str, member_id: Str) -> Bool {
  claim result == (@replies.row((@open_week, project_id, member_id)) is not none)

  @replies.has((@open_week, project_id, member_id))
}

pub fn State.reply_count(self, project_id: Str) -> Int {
  @replies.count_under((@open_week, project_id))
}

// Whether this is `before` with one reply saved, and nothing else changed.
pub spec fn State.adds_reply(
  self,
  before: State,
  key: (Week, Text, Text),
  color: Color,
  ticks: [Worry],
) -> Bool {
  @replies.row(key) is some(saved)
    and saved.color == Private(key.2, color)
    and saved.worries == ticks.map(it => Private(key.2, it))
    and @replies.differs_only_at(before.replies, key)
    and identical(self, State { ..before, replies: @replies })
}

// Whether they differ only in who else has replied to each project, and what anyone sent. This
// reads the table itself, so that the proof would catch a leak in the functions above too.
pub spec fn State.differs_only_in_repliers(self, other: State, viewer_id: Str) -> Bool {
  identical(self, State { ..other, replies: @replies }) and every id: Text {
    (sent, own) = ((@open_week, id), (@open_week, id, viewer_id))
    @replies.count_under(sent) == other.replies.count_under(sent)
      and @replies.has(own) == other.replies.has(own)
  }
}
