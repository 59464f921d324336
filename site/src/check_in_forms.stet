// A member's reply and a lead's declaration.
import editing { Draft }
import ../../share/colors { Color, min_replies }
import ../../share/weeks { Week }
import ../../share/worries { Worry }
import ../../src/check_in { Question }
import ./melon { ColorLabel }

// The reply is kept off the device, so the next person to use it can't find it there.
pub view ReplyForm(question: Question, week: Week, on.done) {
  <form
    data-never-store=""
    on.submit={
      // allow(unchecked-edit): This form always starts blank, and never shows the reply that it replaces.
      await Server.check_in.reply(question.project_id, week, form)
      form.reset()
      await on.done()
    }
  >
    <fieldset name="color">
      <legend>"Your honest color"</legend>
      <div class="tiles">
        for color in Color.all {
          <Tile color={color}><input type="radio" name="color" value={color.name} required/></Tile>
        }
      </div>
    </fieldset>
    <fieldset name="worries">
      <legend>"What worries you? Tick up to two, or none."</legend>
      <div class="ticks">
        for worry in Worry.all {
          <label><input type="checkbox" name="worries" value={worry.name}/>{worry.label}</label>
        }
      </div>
    </fieldset>
    <div class="row">
      <button class="primary">"Seal my reply"</button>
      if question.is_answered {
        <button type="button" on.click={on.done()}>"Cancel"</button>
      } else {
        <small class="muted">
          "Only the middle of {min_replies} or more replies is ever shown, with any worry that at least two, and at least a third, ticked."
        </small>
      }
    </div>
  </form>
}

pub view DeclarationEditor(question: Question, week: Week) {
  var draft = Draft.of(question.declaration)

  <form
    edits={edit @draft}
    key={(week, question.project_id)}
    on.submit={await Server.check_in.declare(question.project_id, week, form)}
  >
    <fieldset>
      <legend>"The official color"</legend>
      <div class="tiles">
        for color in Color.all {
          <Tile color={color}><input type="radio" value={color} checked={edit @draft.color}/></Tile>
        }
      </div>
    </fieldset>
    <label>"Note (optional)" <textarea rows="2" value={edit @draft.note}></textarea></label>
    <div class="row">
      <button class.primary={not question.is_answered}>
        if question.is_answered { "Update" } else { "Declare" }
      </button>
      <small class="muted" role="status">
        if question.declaration is some(declared) { "You've declared {declared.color.name}. " }
        "Nobody else sees it before the close."
      </small>
    </div>
  </form>
}

view Tile(color: Color, children: view()) {
  <label class="tile" data-color={color.name}>
    children()
    <ColorLabel color={color}/>
    <small>{color.meaning}</small>
  </label>
}
