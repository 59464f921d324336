// Shows a director the changes to a project that wait for the close, and lets them take each back.
import calls { Edit }
import ../../src/projects
import ./words

pub view WaitingChanges(id: Text) {
  live settings = Server.projects.settings(id)

  saved = @settings else return

  if saved.next_team is some(next) {
    <div class="card row change" role="status">
      <p>
        <strong>"A change of team waits until this week is closed. "</strong>
        {words.roster(next.lead_name, next.member_names)}
      </p>
      <button
        class="end"
        on.click={_ = await Server.projects.update(id, Edit.of(saved.setup, next.taken_back))}
      >
        "Keep this week's team"
      </button>
    </div>
  }
  if saved.is_archiving {
    <div class="card row change" role="status">
      <p><strong>"Archiving waits until this week is closed."</strong></p>
      <button class="end" on.click={await Server.projects.set_archived(id, false)}>
        "Keep it active"
      </button>
    </div>
  }
}
