// The screens on which a director adds a project or changes one.
import editing { Draft }
import router
import text_search
import widgets/combobox { Option }
import widgets/dialog
import ../../share/colors { min_replies }
import ../../src/lineups { Named }
import ../../src/people { Person }
import ../../src/projects { Settings }
import ../../src/setups { Setup }
import ./layout { Field, Shell }
import ./team_news { TeamNews }

view NewProjectScreen() at "/new-project" in Shell {
  live everyone = await Server.people.list()
  var draft = Draft<Setup>.blank()

  <title>"New project"</title>
  <main class="flow narrow">
    <h1>"New project"</h1>
    <form
      class="card"
      edits={edit @draft}
      key={1}
      on.submit={
        id = await Server.projects.add(form)
        router.push("/projects/{id}")
      }
    >
      <SetupFields setup={edit @draft} everyone={@everyone}/>
      <footer>
        <button class="primary">"Add project"</button>
        <button type="button" on.click={router.push("/")}>"Cancel"</button>
      </footer>
    </form>
  </main>
}

view EditProjectScreen(id: Text) at "/projects/{id}/edit" in Shell {
  live settings = await Server.projects.settings(id)
  live everyone = await Server.people.list()
  var draft = Draft.of(setup_of(@settings))
  var save_count = 0  // A director's own save is no news to them.
  live chosen_ids = [@draft.lead_id.value() else ""] + (@draft.member_ids.value() else [])

  <title>"Edit {@settings.name}"</title>
  <main class="flow narrow">
    <h1>"Edit project"</h1>
    if @settings.has_color {
      <p class="alert">
        "A color is already in, so a change of lead or members waits until this week is closed."
        if @settings.is_team_changing { " The form shows the change that's waiting." }
      </p>
    }
    <form
      class="card"
      edits={edit @draft}
      key={id}
      on.submit={
        await Server.projects.update(id, form)
        @save_count += 1
        router.push("/projects/{id}")
      }
    >
      <SetupFields
        setup={edit @draft}
        everyone={@everyone}
        saved={[@settings.team.lead] + @settings.team.members}
      />
      <TeamNews
        key={@save_count}
        saved={@settings.team}
        chosen_ids={@chosen_ids}
        everyone={@everyone}
      />
      <footer>
        <button class="primary">"Save"</button>
        <button type="button" on.click={router.push("/projects/{id}")}>"Cancel"</button>
      </footer>
    </form>
    <Archiving id={id} settings={@settings}/>
  </main>
}

fn setup_of(settings: Settings) -> Setup {
  Settings { name, goal, team, .. } = settings
  Setup { name, goal, lead_id: team.lead.id, member_ids: team.members.map(it => it.id) }
}

view SetupFields(edit setup: Draft<Setup>, everyone: [Person], saved: List<Named> = []) {
  var lead_search = ""
  var member_search = ""
  live lead_id = @setup.lead_id.value()
  live members =
    (@setup.member_ids.value() else []).filter_map(id => option_for(everyone, saved, id))

  <Field label="Name" value={edit @setup.name} required autocomplete="off"/>
  <Field label="Goal" value={edit @setup.goal} placeholder="What would count as on track?"/>
  <div class="stack picker">
    <label for="lead">"Lead"</label>
    // This takes the lead's messages, since at the field itself they would quote an account's id.
    <div form-part={edit @setup.lead_id}>
      <combobox.SelectField
        id="lead"
        value={edit @setup.lead_id}
        options={matching(everyone, @lead_search)}
        saved={option_for(everyone, saved, @lead_id else "")}
        on.search={@lead_search = value}
      />
    </div>
  </div>
  <div class="stack picker">
    <label for="members">"Members"</label>
    <combobox.MultiSelect
      id="members"
      form-part={edit @setup.member_ids}
      chosen={@members}
      options={matching(everyone, @member_search).filter(it => it.value != @lead_id)}
      on.search={@member_search = value}
      on.change={@setup.member_ids.set(value.map(it => it.value))}
    />
    if @members.size < min_replies {
      <small class="muted">
        "With fewer than {min_replies} members, the team's answer can't be shown."
      </small>
    }
  </div>
}

// The address is there because two people may have the same name.
fn as_option(person: Person) -> Option {
  Option { value: person.id, label: "{person.name} ({person.email})" }
}

// `everyone` comes from another query, so it may not have all of the saved team yet.
fn option_for(everyone: [Person], saved: [Named], id: Str) -> Option? {
  if everyone.first_where(person => person.id == id) is some(person) { return as_option(person) }
  Option { value: id, label: (try saved.first_where(it => it.id == id)).name }
}

const max_options = 50

fn matching(everyone: [Person], search: Str) -> List<Option> {
  var options = everyone.filter(person => not person.is_disabled).map(as_option)
  options.retain(option => text_search.contains(option.label, search))
  options.truncate(max_options)
  options
}

view Archiving(id: Text, settings: Settings) {
  fn set_archived(should_archive: Bool) {
    await Server.projects.set_archived(id, should_archive)
    router.push("/projects/{id}")
  }

  <div class="row">
    if settings.is_archived {
      <p class="muted">"This project is archived."</p>
      <button class="end" on.click={await set_archived(false)}>"Restore"</button>
    } else if settings.is_archiving {
      <p class="muted">"Archiving waits until this week is closed."</p>
      <button class="end" on.click={await set_archived(false)}>"Keep it active"</button>
    } else {
      <p class="muted">"Is it finished? Archiving keeps its history."</p>
      <button
        class="end"
        on.click={
          detail = if settings.has_color {
            "A color is already in, so it stays on the board until this week's result is recorded."
          } else {
            "It will leave the board, and get no result for this week."
          }
          if await dialog.confirm("Archive this project?", detail: detail, accept: "Archive it") {
            await set_archived(true)
          }
        }
      >
        "Archive"
      </button>
    }
  </div>
}
