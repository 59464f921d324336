// Shows a director the changes to a project that wait for the close, and lets them take each back.
import ../../src/projects
import ../../src/waiting_changes
import ./words

pub view WaitingChanges(id: Text) {
  live settings = Server.projects.settings(id)

  saved = @settings else return

  if saved.is_team_changing { <TeamNotice id={id}/> }
  if saved.is_archiving {
    <div class="card row change" role="status">
      <p><strong>"Archiving waits until this week is closed."</strong></p>
      <button class="end" on.click={await Server.projects.set_archived(id, false)}>
        "Keep it active"
      </button>
    </div>
  }
}

view TeamNotice(id: Text) {
  live answer = Server.waiting_changes.team_change(id)

  some(some(change)) = @answer else return

  <div class="card row change" role="status">
    <p>
      <strong>"A change of team waits until this week is closed. "</strong>
      {words.roster(change.next.lead.name, change.next.members.map(it => it.name))}
      for i, name in change.disabled_leavers key i {
        " {name} is disabled, so can't stay on as a member."
      }
    </p>
    if change.take_back is some(take_back) {
      <button class="end" on.click={_ = await Server.projects.update(id, take_back)}>
        "Keep this week's team"
      </button>
    }
  </div>
}
