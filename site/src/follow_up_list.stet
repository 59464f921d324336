// A project's follow-ups, and the forms in which a director opens or drops one.
import locale
import widgets/dialog
import ../../share/subjects { Subject, all_subjects }
import ../../src/board { Report }
import ../../src/follow_ups { Listed, Status }
import ../../src/state { FollowUpText }
import ./words

pub view FollowUps(report: Report, is_director: Bool) {
  var opening: Subject? = none
  var dropping: Listed? = none
  live offered = if is_director and not report.is_archived { unanswered(report) } else { [] }

  if not (report.follow_ups.is_empty() and @offered.is_empty()) { <h2>"Follow-ups"</h2> }
  if not @offered.is_empty() {
    <div class="row offers">
      for subject in @offered key subject.label() {
        <button on.click={@opening = subject}>{offer_text(subject)}</button>
      }
    </div>
  }
  for shown in report.follow_ups {
    <FollowUpCard shown={shown}>
      if is_director and shown.status is :open(_) {
        <button class="small end" aria-label={drop_text(shown)} on.click={@dropping = shown}>
          "Drop"
        </button>
      }
    </FollowUpCard>
  }
  if @opening is some(subject) {
    <TextDialog
      title={offer_text(subject)}
      label="What will be done?"
      accept="Open the follow-up"
      on.send={_ = await Server.follow_ups.open(report.id, subject, value.text)}
      on.close={@opening = none}
    />
  }
  if @dropping is some(shown) {
    <TextDialog
      title={drop_text(shown)}
      label="Why is it being dropped?"
      accept="Drop it"
      on.send={await Server.follow_ups.drop(report.id, shown.id, value.text)}
      on.close={@dropping = none}
    />
  }
}

fn unanswered(report: Report) -> List<Subject> {
  taken = report.follow_ups.filter(it => it.status is :open(_)).map(it => it.subject)
  all_subjects.filter(it => it.is_current(report.weeks) and not taken.has(it))
}

fn offer_text(subject: Subject) -> Text { "Follow up on {in_sentence(subject)}" }
fn drop_text(shown: Listed) -> Text { "Drop the follow-up on {in_sentence(shown.subject)}" }

fn in_sentence(subject: Subject) -> Text {
  if subject is :gap { "the gap" } else { subject.label() }
}

pub view FollowUpCard(shown: Listed, children: view() = view() {}) {
  <article class="follow-up">
    <div class="row"><strong>{shown.subject.label()}</strong> children()</div>
    <p>{shown.text}</p>
    <p class="muted">"Opened by {shown.opener_name} on {locale.date_time(shown.opened_at)}"</p>
    <p class="stand">{status_text(shown.status)}</p>
  </article>
}

fn status_text(status: Status) -> Text {
  match status {
    :open(good_weeks) => "Open, {good_weeks} of 2 good weeks"
    :cleared(week) => "Cleared in the week of {words.week_date(week)}"
    :dropped(director_name, reason) => "Dropped by {director_name}: “{reason}”"
  }
}

data Written { text: FollowUpText }

view TextDialog(title: Str, label: Str, accept: Str, on.send: Written, on.close) {
  <dialog.Dialog aria-label={title} on.close={on.close()}>
    <form
      on.submit={
        await on.send(form)
        form.reset()
        await on.close()
      }
    >
      <h2>{title}</h2>
      <label>{label} <textarea name="text" rows="3"></textarea></label>
      <p class="muted">"Everyone on the project will see this, and it can't be changed."</p>
      <footer>
        <button type="button" on.click={on.close()}>"Cancel"</button>
        <button class="primary">{accept}</button>
      </footer>
    </form>
  </dialog.Dialog>
}
