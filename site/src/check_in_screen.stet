// The weekly check-in, with a card for each project that the user is on.
import icons { Icon }
import locale
import ../../share/weeks { Week }
import ../../src/check_in { Question }
import ./check_in_forms { DeclarationEditor, ReplyForm }
import ./follow_up_list { FollowUpCard }
import ./layout { Shell }
import ./turnout { ReplyMeter }
import ./words

view CheckInScreen() at "/check-in" in Shell {
  live mine = await Server.check_in.mine()

  <title>"Check in"</title>
  <main class="flow narrow">
    <header>
      <hgroup>
        <h1>"How is it really going?"</h1>
        if not @mine.questions.is_empty() { <p>"Week of {words.week_date(@mine.week)}"</p> }
      </hgroup>
      <a href="/guide">"Who sees my color?"</a>
    </header>
    if @mine.questions.is_empty() {
      <p class="empty">"You aren't the lead or a member of any active project."</p>
    }

    // The week is in the key, so a color that was picked for one week can't be sent for the next.
    for question in @mine.questions key (@mine.week, question.project_id) {
      <QuestionCard question={question} week={@mine.week}/>
    }
  </main>
}

view QuestionCard(question: Question, week: Week) {
  <section class="card stack" aria-label={question.name} tabindex="-1">
    <div class="row">
      <h2>{question.name}</h2>
      <span class="badge end">
        if question.seat is :lead { "You lead this" } else { "You're a member" }
      </span>
    </div>
    if not question.goal.is_blank() { <p class="muted">{question.goal}</p> }
    match question.seat {
      :lead => <DeclarationEditor question={question} week={week}/>
      :member => <MemberReply question={question} week={week}/>
    }
    <div class="row replies muted">
      "Replies so far"
      <ReplyMeter reply_count={question.reply_count} team_size={question.member_names.size}/>
    </div>
    if not question.open_follow_ups.is_empty() { <h3>"What's being done"</h3> }
    for shown in question.open_follow_ups { <FollowUpCard shown={shown}/> }
  </section>
}

view MemberReply(question: Question, week: Week) {
  var is_replacing = false

  if question.is_answered and not @is_replacing {
    <div class="sealed">
      <Icon name={icons.lock_keyhole}/>
      <div role="status">
        <strong>"Your reply is sealed."</strong>
        <small class="muted">"No screen will show it, not even yours."</small>
      </div>
      <button on.click={@is_replacing = true}>"Replace it"</button>
    </div>
  } else {
    <ReplyForm question={question} week={week} on.done={@is_replacing = false}/>
  }
  <p class="pool muted">
    "This week's members, whose replies are pooled: {locale.list(question.member_names)}."
  </p>
}
