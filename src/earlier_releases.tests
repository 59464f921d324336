// Lets a scene start from data that only an earlier release's routes would have saved.
import error
import server/http
import server/members
import server/rules
import server/saved_state { Tx }
import server/scenarios { kill, main_host, start }
import ./roles { Role }
import ./state { ProjectName, State, database }

// Stops the server, changes its store as a director, and starts it again. The change skips the
// routes' checks, but still has to pass rules.stet.
fn change_store(change: pure fn(edit State, edit Tx) fails error.Error) {
  kill()
  main_host().run_function(() => {
    with saved_state.Store = database.open_in("data", state.store_options) {
      http.as_staff(Role.director.rank(), staff => {
        database.change(rules.staff(staff), (db, tx) => change(edit db, edit tx))
      })

      database.close()
    }
  })

  start([])
}

// Earlier releases changed just the account.
pub fn disable_as_before(person_id: Str) {
  change_store((_, tx) => members.disable(edit tx, person_id, members.allowed_by_app(), database))
}

// Earlier releases saved names that this one refuses.
pub fn rename_as_before(project_id: Str, name: ProjectName) {
  change_store((db, _) => {
    _ = db.projects.update(project_id, project => { project.name = name })
  })
}
