// The members' replies. Their table is hidden from other modules, and nothing here gives out a
// color.
part of state

// A second reply replaces the first, so nobody is counted twice.
pub fn State.put_reply(edit self, tx: saved_state.Tx, project_id: Str, color: Color) {
  @replies.put((@open_week, project_id, tx.user_id), Private(tx.user_id, color))
}

pub fn State.has_replied(self, project_id: Str, member_id: Str) -> Bool {
  @replies.has((@open_week, project_id, member_id))
}

pub fn State.reply_count(self, project_id: Str) -> Int {
  @replies.count_under((@open_week, project_id))
}
