// Shows a director the changes to a project that wait for the close, and lets them take each back.
import calls { Edit }
import ../../src/people
import ../../src/projects { NextTeam }
import ../../src/setups { Setup }
import ./words

pub view WaitingChanges(id: Text) {
  live settings = Server.projects.settings(id)

  saved = @settings else return

  if saved.next_team is some(next) { <TeamChange id={id} setup={saved.setup} next={next}/> }
  if saved.is_archiving {
    <div class="card row change" role="status">
      <p><strong>"Archiving waits until this week is closed."</strong></p>
      <button class="end" on.click={await Server.projects.set_archived(id, false)}>
        "Keep it active"
      </button>
    </div>
  }
}

// A disabled member's leaving can't be taken back, so the button only undoes the rest.
view TeamChange(id: Text, setup: Setup, next: NextTeam) {
  live listed = Server.people.list()

  everyone = @listed else return
  members = next.taken_back.member_ids
  leavers =
    everyone.filter(it => it.is_disabled and members.has(it.id) and not setup.member_ids.has(it.id))
  kept = Setup {
    ..next.taken_back,
    member_ids: members.filter(member => leavers.all(it => it.id != member)),
  }

  <div class="card row change" role="status">
    <p>
      <strong>"A change of team waits until this week is closed. "</strong>
      {words.roster(next.lead_name, next.member_names)}
      for leaver in leavers { " {leaver.name} is disabled, so can't stay on as a member." }
    </p>
    if kept.lead_id != setup.lead_id or kept.member_ids.sorted() != setup.member_ids.sorted() {
      <button class="end" on.click={_ = await Server.projects.update(id, Edit.of(setup, kept))}>
        "Keep this week's team"
      </button>
    }
  </div>
}
