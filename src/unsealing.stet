// Closing a week. This is the only code that reads a member's reply, which main.stet claims.
part of state

// Records the results, counts them toward follow-ups, applies the changes that waited, removes what
// was sealed, and opens the next week.
pub fn State.close_week(edit self, tx: saved_state.Tx) {
  week = @open_week
  project_ids = @projects.all().keys()
  for done, project_id in project_ids {
    invariant every i in 0..done {
      (@projects.row(project_ids[i])?.is_archived == true and not @has_sealed_rows(project_ids[i]))
        or @results.row((project_ids[i], week)) is not none
    }

    invariant every key: (Text, Week) {
      identical(@results.row(key), (old @results).row(key))
        or ((old @results).row(key) is none and (old self).may_record(key, @results.row(key)))
    }

    invariant every key: (Text, Week) {
      identical(@results.row(key), (old @results).row(key))
        or (@results.row(key) is some(it) and has_middle_reply(it, @replies, (key.1, key.0)))
    }

    invariant every key: (Text, Week) {
      identical(@results.row(key), (old @results).row(key))
        or (@results.row(key) is some(it) and has_shared_worries(it, @replies, (key.1, key.0)))
    }

    project = @projects.get(project_id) else panic("its key was just listed")

    // An earlier release could archive a project that had a color.
    if project.is_archived and not @has_color(project_id) { continue }
    @results.insert((project_id, week), @unseal(project_id, project))
  }

  @advance_follow_ups(week)
  @apply_waiting_changes()
  _ = @replies.remove_range(:under(week))
  _ = @declarations.remove_range(:under(week))
  @open_week = weeks.week_after(week, tx.now)

  // Nothing was thrown out but the closed week's colors.
  prove @open_week > week
  prove every key: (Week, Text, Text) {
    key.0 == week or identical(@replies.row(key), (old @replies).row(key))
  }

  prove every key: (Week, Text) {
    key.0 == week or identical(@declarations.row(key), (old @declarations).row(key))
  }
}

fn State.apply_waiting_changes(edit self) {
  claim every id: Text {
    @projects.row(id) == (old @projects).row(id).map(it => it.after_close())
  }

  rows = @projects.all().to_list()
  for done, (id, project) in rows {
    invariant every i in 0..done { @projects.row(rows[i].0) == rows[i].1.after_close() }
    invariant every key: Text {
      was = (old @projects).row(key)
      @projects.row(key) == was or @projects.row(key) == was.map(it => it.after_close())
    }

    if project.has_waiting_change() { @projects.put(id, project.after_close()) }
  }
}

// What the rules ask of a new result, apart from its answer and worries, which need invariants
// of their own.
spec fn State.may_record(self, key: (Text, Week), row: WeekResult?) -> Bool {
  (project_id, week) = key
  (some(project), some(recorded)) = (@projects.row(project_id), row) else return false
  week == @open_week
    and (not project.is_archived or @has_sealed_rows(project_id))
    and recorded.team_size == project.member_ids.size
    and recorded.reply_count == @replies.count_under((week, project_id))
    and (recorded.team is none) == (recorded.reply_count < 4)
    and has_declaration(recorded, @declarations.row((week, project_id)))
    and @names_its_people(recorded, project_id)
}

fn State.unseal(self, project_id: Str, project: Project) -> WeekResult {
  proved require @projects.row(project_id) == project
  claim @names_its_people(result, project_id)
  claim result.team_size == project.member_ids.size
  claim result.reply_count == @replies.count_under((@open_week, project_id))
  claim (result.team is none) == (result.reply_count < 4)
  claim has_middle_reply(result, @replies, (@open_week, project_id))
  claim has_shared_worries(result, @replies, (@open_week, project_id))
  claim has_declaration(result, @declarations.row((@open_week, project_id)))

  replies = @replies.all().under((@open_week, project_id)).values()
  declared = @declarations.get((@open_week, project_id))
  WeekResult {
    declaration: declared.map(sealed => opened(sealed)),
    team: unsealed_answer(replies.map(it => it.color)),
    reply_count: replies.size,
    team_size: project.member_ids.size,
    asked: Frozen.of(Roster {
      // These only differ if an earlier release changed the lead after they had declared.
      lead_name: @names.get(declared?.owner else project.lead_id) else "",
      member_names: project.member_ids.map(id => @names.get(id) else ""),
    }),
    worries: unsealed_worries(replies),
  }
}

fn unsealed_answer(replies: [Private<Color>]) -> Color? {
  claim (result is none) == (replies.size < 4)
  claim if result is some(answer) { is_middle(answer, replies) }

  sent = replies.map(sealed => opened(sealed))
  prove every i in 0..sent.size { replies[i] == Private(replies[i].owner, sent[i]) }
  prove sent.count(it => it == :green) == count_sealed(replies, :green)
  prove sent.count(it => it == :red) == count_sealed(replies, :red)
  colors.team_answer(sent)
}

fn unsealed_worries(replies: [Reply]) -> List<Worry> {
  claim result == shared_worries(replies)

  Worry.all.filter(worry => worries.is_shown(tick_count(replies, worry), replies.size))
}

fn tick_count(replies: [Reply], worry: Worry) -> Size {
  claim result == count_sealed_ticks(replies, worry)

  replies.count(reply => reply.worries.any(sealed => opened(sealed) == worry))
}

fn opened<T: Copy + Owned>(sealed: Private<T>) -> T {
  sealed.read(private_rows.read_as(sealed.owner)) else panic("its owner can always read it")
}
