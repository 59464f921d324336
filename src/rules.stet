// The rules about saved data. They run after every change, whichever mutation, job or sign-up made
// it, and if one is broken nothing is saved. `proved require` has the prover show that none can be.
part of state

pub State is saved_state.Stored {
  keeps_members = true
  keeps_jobs = true
  staff_role = Role.director.rank()  // This is the lowest rank for an export that takes `Staff`.

  fn rules(before: State, after: State, edit tx: saved_state.Tx) {
    // A new table won't compile until it's listed here.
    State {
      open_week,
      reminded_at: _,
      names,
      role_setters: _,
      projects,
      declarations: _,
      replies: _,
      results: _,
      follow_ups: _,
    } = after

    is_director = tx.role >= Role.director.rank()

    only_own_name = names.all_changes(before.names, (id, _, _) => id == tx.user_id)
    tx.guard_rule("only a director sets someone else's name", only_own_name or is_director)

    kept_projects = tx.keeps_rule(
      "only a director adds or changes a project",
      projects.all_changes(before.projects, (_, _, _) => is_director),
    )
    proved require kept_projects

    kept_disabled_out = tx.keeps_rule(
      "nobody who is disabled is added to a project, or made its lead",
      projects.all_changes(before.projects, (_, was, now) => {
        project = now else return true
        seats_nobody_disabled(project, was, tx.members)
      }),
    )
    proved require kept_disabled_out

    kept_week = tx.keeps_rule(
      "only a director moves the week, and never back",
      open_week == before.open_week or (is_director and open_week > before.open_week),
    )
    proved require kept_week

    // With no active project, nobody could have closed the week on time.
    kept_current = tx.keeps_rule(
      "after an idle spell, nobody is asked about a week that's over",
      projects.all_changes(before.projects, (_, _, project) => {
        project?.is_archived != false
          or open_week >= weeks.week_of(tx.now)
          or before.is_week_in_use()
      }),
    )
    proved require kept_current

    keep_check_in_rules(before, after, edit tx)
    keep_closing_rules(before, after, edit tx)
    keep_result_rules(before, after, edit tx)
    keep_follow_up_rules(before, after, edit tx)
  }

  // A release also tests this on the rows that it starts with.
  fn invariants(before: State, after: State, edit checks: saved_state.Checks) {
    kept_threshold = checks.keeps_rule(
      "a result has the team's answer just when at least four replied",
      after.results.all_new_values(
        before.results,
        it => (it.team is not none) == (it.reply_count >= 4),
        is_right => is_right,
      ),
    )
    proved require kept_threshold
  }
}

// Someone who is disabled may keep a seat until the close, and take one that was already due to
// them. But they can't be planned into one, even if it's theirs for now.
fn seats_nobody_disabled(now: Project, was: Project?, accounts: members.Members) -> Bool {
  (next, planned) = (now.after_close(), was.map(it => it.after_close()))
  may_lead(next.lead_id, planned, accounts)
    and next.member_ids.all(id => may_be_member(id, planned, accounts))
    and (now.lead_id == was?.lead_id or may_lead(now.lead_id, planned, accounts))
    and now.member_ids.all(
      id => may_be_member(id, was, accounts) or may_be_member(id, planned, accounts)
    )
}

fn may_lead(id: Str, earlier: Project?, accounts: members.Members) -> Bool {
  accounts.get(id)?.disabled != true or (earlier is some(it) and it.lead_id == id)
}

fn may_be_member(id: Str, earlier: Project?, accounts: members.Members) -> Bool {
  accounts.get(id)?.disabled != true or (earlier is some(it) and it.member_ids.has(id))
}

fn keep_check_in_rules(before: State, after: State, edit tx: saved_state.Tx) {
  State { open_week, projects, declarations, replies, .. } = after

  kept_replies = tx.keeps_rule(
    "a reply is a member's own, for the open week",
    replies.all_changes(before.replies, ((week, project_id, member_id), _, reply) => {
      reply is none
        or (week == open_week
          and member_id == tx.user_id
          and before.is_member(project_id, member_id))
    }),
  )
  proved require kept_replies

  kept_declarations = tx.keeps_rule(
    "a declaration is the lead's own, for the open week",
    declarations.all_changes(before.declarations, ((week, project_id), _, declaration) => {
      sealed = declaration else return true
      week == open_week and sealed.owner == tx.user_id and before.is_lead(project_id, tx.user_id)
    }),
  )
  proved require kept_declarations

  kept_until_close = tx.keeps_rule(
    "no reply or declaration is thrown out before the close",
    replies.all_changes(before.replies, (key, _, row) => row is not none or key.0 < open_week)
      and declarations.all_changes(
        before.declarations,
        (key, _, row) => row is not none or key.0 < open_week,
      ),
  )
  proved require kept_until_close

  kept_team = tx.keeps_rule(
    "from its first color until the close, a project keeps its people and isn't archived",
    open_week != before.open_week or projects.all_changes(before.projects, (id, was, now) => {
      was is none
        or not after.has_sealed_rows(id)
        or (now?.lead_id == was?.lead_id
          and now?.member_ids == was?.member_ids
          and (now?.is_archived == false or was?.is_archived == true))
    }),
  )
  proved require kept_team
}

fn keep_closing_rules(before: State, after: State, edit tx: saved_state.Tx) {
  State { open_week, declarations, replies, results, .. } = after

  kept_results = tx.keeps_rule(
    "a result is recorded as its week closes, and never changes",
    results.all_changes(before.results, (key, old_result, _) => {
      old_result is none and key.1 == before.open_week and key.1 < open_week
    }),
  )
  proved require kept_results

  is_closing = open_week != before.open_week
  kept_calendar = tx.keeps_rule(
    "no week is closed before it begins",
    not is_closing or before.open_week <= weeks.week_of(tx.now),
  )
  proved require kept_calendar

  kept_every_project = tx.keeps_rule(
    "closing a week records every active project",
    not is_closing
      or before.projects.all()
        .to_list()
        .all(((id, project)) => project.is_archived or results.has((id, before.open_week))),
  )
  proved require kept_every_project

  kept_every_color = tx.keeps_rule(
    "closing a week records every project that has a color",
    not is_closing
      or before.projects.all()
        .to_list()
        .all(((id, _)) => not before.has_sealed_rows(id) or results.has((id, before.open_week))),
  )
  proved require kept_every_color

  kept_removal = tx.keeps_rule(
    "closing a week removes what was sealed",
    not is_closing
      or (replies.count_under(before.open_week) == 0
        and declarations.count_under(before.open_week) == 0),
  )
  proved require kept_removal
}

// These settle each field of a result, so it can say no more of the replies than their number,
// their middle and the worries that enough of them share.
fn keep_result_rules(before: State, after: State, edit tx: saved_state.Tx) {
  State { results, .. } = after

  kept_teams = tx.keeps_rule(
    "a result's project was active or had a color, and it has the size of that team",
    results.all_changes(before.results, (key, _, recorded) => {
      project = before.projects.get(key.0) else return false
      (not project.is_archived or before.has_sealed_rows(key.0))
        and recorded?.team_size == project.member_ids.size
    }),
  )
  proved require kept_teams

  kept_counts = tx.keeps_rule(
    "a result counts the replies that its project had that week",
    results.all_changes(before.results, (key, _, recorded) => {
      recorded?.reply_count == before.replies.count_under((key.1, key.0))
    }),
  )
  proved require kept_counts

  kept_answers = tx.keeps_rule(
    "a team's answer is the middle one of that project's replies",
    results.all_changes(before.results, ((project_id, week), _, recorded) => {
      recorded is some(it) and has_middle_reply(it, before.replies, (week, project_id))
    }),
  )
  proved require kept_answers

  kept_worries = tx.keeps_rule(
    "a result shows just the worries that enough of its replies ticked",
    results.all_changes(before.results, ((project_id, week), _, recorded) => {
      recorded is some(it) and has_shared_worries(it, before.replies, (week, project_id))
    }),
  )
  proved require kept_worries

  kept_word = tx.keeps_rule(
    "a result has just what that project's lead declared",
    results.all_changes(before.results, ((project_id, week), _, recorded) => {
      recorded is some(it) and has_declaration(it, before.declarations.get((week, project_id)))
    }),
  )
  proved require kept_word

  kept_names = tx.keeps_rule(
    "a result names that week's lead and all of its members",
    results.all_changes(before.results, (key, _, recorded) => {
      recorded is some(it) and before.names_its_people(it, key.0)
    }),
  )
  proved require kept_names
}

fn keep_follow_up_rules(before: State, after: State, edit tx: saved_state.Tx) {
  State { follow_ups, .. } = after

  kept_record = tx.keeps_rule(
    "a follow-up is never reworded, deleted or reopened",
    follow_ups.all_changes(before.follow_ups, (_, old_row, new_row) => {
      was = old_row else return true
      now = new_row else return false
      now == was or (was.progress is :open(_) and now == FollowUp { ..was, progress: now.progress })
    }),
  )
  proved require kept_record

  kept_opener = tx.keeps_rule(
    "only a director opens a follow-up, in their own name and with no good weeks",
    follow_ups.all_changes(before.follow_ups, (_, old_row, new_row) => {
      (none, some(opened)) = (old_row, new_row) else return true
      is_by_director(tx, opened.opener_id) and opened.progress == :open(0)
    }),
  )
  proved require kept_opener

  kept_dropper = tx.keeps_rule(
    "only a director drops a follow-up, and in their own name",
    follow_ups.all_changes(before.follow_ups, (_, was, now) => {
      some(:dropped(director_id, _)) = now?.progress else return true
      now == was or is_by_director(tx, director_id)
    }),
  )
  proved require kept_dropper

  // Skipping an idle spell moves the week too, but records no result.
  is_closing = after.open_week != before.open_week and before.is_week_in_use()
  kept_between_closes = tx.keeps_rule(
    "nobody clears a follow-up by hand, or gives it a good week",
    is_closing or follow_ups.all_changes(before.follow_ups, (_, was, now) => {
      was is none or now == was or now?.progress is some(:dropped(_, _))
    }),
  )
  proved require kept_between_closes

  kept_at_close = tx.keeps_rule(
    "two good results with no bad one between them clear a follow-up",
    not is_closing or before.follow_ups.all().to_list().all(((key, was)) => {
      outcome = outcome_for(was.subject, after.results, key.0, before.open_week)
      follow_ups.get(key)?.progress == due_progress(was.progress, outcome, before.open_week)
    }),
  )
  proved require kept_at_close
}

type Outcome = good | bad | neither

fn due_progress(was: Progress, outcome: Outcome, week: Week) -> Progress {
  match (was, outcome) {
    (:open(1), :good) => :cleared(week)
    (:open(_), :good) => :open(1)
    (:open(_), :bad) => :open(0)
    else => was
  }
}

fn outcome_for(
  subject: Subject,
  results: store.Table<(Text, Week), WeekResult>,
  project_id: Str,
  week: Week,
) -> Outcome {
  recorded = results.get((project_id, week)) else return :neither
  team = recorded.team else return :neither
  if subject is :worry(worry) {
    return if recorded.worries.has(worry) { :bad } else { :good }
  }

  match (last_declared(results, project_id), team) {
    (some(:green), :amber | :red) | (some(:amber), :red) => :bad
    else => :good
  }
}

fn is_by_director(tx: saved_state.Tx, director_id: Str) -> Bool {
  tx.role >= Role.director.rank() and tx.user_id == director_id
}

// This doesn't look at the replies, so the names can't tell who sent one.
fn State.names_its_people(self, recorded: WeekResult, project_id: Str) -> Bool {
  (some(project), some(asked)) = (@projects.get(project_id), recorded.asked) else return false
  lead_id = @declarations.get((@open_week, project_id))?.owner else project.lead_id
  asked.lead_name == (@names.get(lead_id) else "")
    and asked.member_names == project.member_ids.map(id => Text(@names.get(id) else ""))
}

fn has_declaration(recorded: WeekResult, declared: Private<Declaration>?) -> Bool {
  sealed = declared else return recorded.declaration is none
  recorded.declaration is some(revealed) and sealed == Private(sealed.owner, revealed)
}

fn has_middle_reply(
  recorded: WeekResult,
  replies: store.Table<(Week, Text, Text), Reply>,
  prefix: (Week, Text),
) -> Bool {
  answer = recorded.team else return true
  is_middle(answer, replies.all().under(prefix).values().map(it => it.color))
}

// Lined up from green to red, the replies have `answer` in the middle, or second of two there.
fn is_middle(answer: Color, replies: [Private<Color>]) -> Bool {
  (greens, reds) = (count_sealed(replies, :green), count_sealed(replies, :red))
  middle = replies.size / 2
  answer
    == if middle < greens { :green } else if middle < replies.size - reds { :amber } else { :red }
}

fn count_sealed(replies: [Private<Color>], color: Color) -> Int {
  replies.count(sealed => sealed == Private(sealed.owner, color))
}

fn has_shared_worries(
  recorded: WeekResult,
  replies: store.Table<(Week, Text, Text), Reply>,
  prefix: (Week, Text),
) -> Bool {
  recorded.worries == shared_worries(replies.all().under(prefix).values())
}

// Their order is fixed, so it can't tell which had more ticks.
fn shared_worries(replies: [Reply]) -> List<Worry> {
  Worry.all.filter(worry => {
    ticks = count_sealed_ticks(replies, worry)
    replies.size >= 4 and ticks >= 2 and 3 * ticks >= replies.size
  })
}

fn count_sealed_ticks(replies: [Reply], worry: Worry) -> Int {
  replies.count(it => it.worries.any(sealed => sealed == Private(sealed.owner, worry)))
}

// Whether the open week has an active project, or any sealed color.
pub fn State.is_week_in_use(self) -> Bool {
  // The mutations use this too. If it were wrongly false, they'd break the rules about closing.
  claim if result {
    (any id: Text { @projects.row(id)?.is_archived == false })
      or @replies.size() + @declarations.size() > 0
  }

  claim every id: Text {
    if @projects.row(id)?.is_archived == false { result }
  }

  @projects.all().values().any(project => not project.is_archived)
    or @replies.count_under(@open_week) > 0
    or @declarations.count_under(@open_week) > 0
}

// The rules don't use access.stet, so that one slip can't change both a check and its rule.
fn State.is_member(self, project_id: Str, person_id: Str) -> Bool {
  @projects.get(project_id) is some(it) and not it.is_archived and it.member_ids.has(person_id)
}

fn State.is_lead(self, project_id: Str, person_id: Str) -> Bool {
  @projects.get(project_id) is some(it) and not it.is_archived and it.lead_id == person_id
}

fn State.has_sealed_rows(self, project_id: Str) -> Bool {
  @replies.count_under((@open_week, project_id)) > 0 or @declarations.has((@open_week, project_id))
}
