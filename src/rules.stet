// The rules about saved data. They run after every change, whichever mutation, job or sign-up made
// it, and if one is broken nothing is saved. `proved require` has the prover show that none can be.
part of state

pub State is saved_state.Stored {
  keeps_members = true
  keeps_jobs = true
  staff_role = Role.director.rank()  // This is the lowest rank for an export that takes `Staff`.

  fn rules(before: State, after: State, edit tx: saved_state.Tx) {
    // A new table won't compile until it's listed here.
    State { names, projects } = after
    is_director = tx.role >= Role.director.rank()

    only_own_name = names.all_changes(before.names, (id, _, _) => id == tx.user_id)
    tx.guard_rule("only a director sets someone else's name", only_own_name or is_director)

    kept_projects = tx.keeps_rule(
      "only a director adds or changes a project",
      projects.all_changes(before.projects, (_, _, _) => is_director),
    )
    proved require kept_projects
  }
}
