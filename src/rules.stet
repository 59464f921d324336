// The rules about saved data. They run after every change, whichever mutation, job or sign-up made
// it, and if one is broken nothing is saved. `proved require` has the prover show that none can be.
part of state

pub State is saved_state.Stored {
  keeps_members = true
  keeps_jobs = true
  staff_role = Role.director.rank()  // This is the lowest rank for an export that takes `Staff`.

  fn rules(before: State, after: State, edit tx: saved_state.Tx) {
    // A new table won't compile until it's listed here.
    State { open_week, reminded_at: _, names, projects, declarations: _, replies: _, results: _ } =
      after
    is_director = tx.role >= Role.director.rank()

    only_own_name = names.all_changes(before.names, (id, _, _) => id == tx.user_id)
    tx.guard_rule("only a director sets someone else's name", only_own_name or is_director)

    kept_projects = tx.keeps_rule(
      "only a director adds or changes a project",
      projects.all_changes(before.projects, (_, _, _) => is_director),
    )
    proved require kept_projects

    kept_week = tx.keeps_rule(
      "only a director moves the week, and never back",
      open_week == before.open_week or (is_director and open_week > before.open_week),
    )
    proved require kept_week

    keep_check_in_rules(before, after, edit tx)
    keep_closing_rules(before, after, edit tx)
  }

  // A release also tests this on the rows that it starts with.
  fn invariants(before: State, after: State, edit checks: saved_state.Checks) {
    kept_threshold = checks.keeps_rule(
      "a result has the team's answer just when at least four replied",
      after.results.all_new_values(
        before.results,
        it => (it.team is not none) == (it.reply_count >= 4),
        is_right => is_right,
      ),
    )
    proved require kept_threshold
  }
}

fn keep_check_in_rules(before: State, after: State, edit tx: saved_state.Tx) {
  State { open_week, declarations, replies, .. } = after

  kept_replies = tx.keeps_rule(
    "a reply is a member's own, for the open week",
    replies.all_changes(before.replies, ((week, project_id, member_id), _, reply) => {
      reply is none
        or (week == open_week
          and member_id == tx.user_id
          and before.is_member(project_id, member_id))
    }),
  )
  proved require kept_replies

  kept_declarations = tx.keeps_rule(
    "a declaration is the lead's own, for the open week",
    declarations.all_changes(before.declarations, ((week, project_id), _, declaration) => {
      sealed = declaration else return true
      week == open_week and sealed.owner == tx.user_id and before.is_lead(project_id, tx.user_id)
    }),
  )
  proved require kept_declarations

  kept_until_close = tx.keeps_rule(
    "no reply or declaration is thrown out before the close",
    replies.all_changes(before.replies, (key, _, row) => row is not none or key.0 < open_week)
      and declarations.all_changes(
        before.declarations,
        (key, _, row) => row is not none or key.0 < open_week,
      ),
  )
  proved require kept_until_close
}

fn keep_closing_rules(before: State, after: State, edit tx: saved_state.Tx) {
  State { open_week, replies, results, .. } = after

  kept_results = tx.keeps_rule(
    "a result is recorded as its week closes, and never changes",
    results.all_changes(before.results, (key, old_result, _) => {
      old_result is none and key.1 == before.open_week and key.1 < open_week
    }),
  )
  proved require kept_results

  kept_counts = tx.keeps_rule(
    "a result counts the replies that its project had that week",
    results.all_changes(before.results, (key, _, recorded) => {
      recorded?.reply_count == before.replies.count_under((key.1, key.0))
    }),
  )
  proved require kept_counts

  tx.guard_rule(
    "closing a week removes its replies",
    open_week == before.open_week or replies.count_under(before.open_week) == 0,
  )
}

// The rules don't use access.stet, so that one slip can't change both a check and its rule.
fn State.is_member(self, project_id: Str, person_id: Str) -> Bool {
  @projects.get(project_id) is some(it) and not it.is_archived and it.member_ids.has(person_id)
}

fn State.is_lead(self, project_id: Str, person_id: Str) -> Bool {
  @projects.get(project_id) is some(it) and not it.is_archived and it.lead_id == person_id
}
