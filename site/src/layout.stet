// What the screens share.
import avatar { Avatar }
import icons { Icon }
import router
import widgets/dialog
import widgets/toasts
import widgets/tooltips
import ../../src/account
import ../../src/check_in
import ./melon { Melon }
import ./sign_in { SignInAgain }

// Goes around every screen.
pub view Layout(children: view()) {
  <title>"Green on the Outside"</title>
  if Server.session_ended { <SignInAgain/> }

  // An invisible screen keeps its typing and its scroll position.
  <div class.signed-out={Server.session_ended}>children()</div>
  <dialog.ConfirmDialog/>
  <toasts.ToastList/>
  <tooltips.Tooltips/>

  // The last title wins, and the screen's may be private.
  if Server.session_ended { <title>"Sign in again"</title> }
}

// Goes around the screens that need an account.
pub view Shell(children: view()) in Layout {
  live name = await Server.account.my_name()
  live is_director = await Server.account.is_director()
  live mine = await Server.check_in.mine()
  live waiting = @mine.questions.count(question => not question.is_answered)

  task live { await Server.follow_changes() }

  <div class="shell side">
    <header class="dark">
      <a class="brand" href="/"><Melon lead={:green} team={:red}/>"Green on the Outside"</a>
      <nav>
        <NavLink to="/" icon={icons.list_ordered}>"Board"</NavLink>
        <NavLink to="/check-in" icon={icons.vote}>
          "Check in"
          if @waiting > 0 { <span class="waiting" aria-hidden="true">"{@waiting}"</span> }
        </NavLink>
        <NavLink to="/hindsight" icon={icons.telescope}>"Hindsight"</NavLink>
        if @is_director {
          <NavLink to="/week" icon={icons.calendar_check}>"This week"</NavLink>
          <NavLink to="/people" icon={icons.users}>"People"</NavLink>
        }
      </nav>
      <div class="row account">
        <a href="/account" aria-label="Your account">
          <Avatar name={@name} class="light"/>
          <span class="wide-only">{@name}</span>
        </a>
        <a
          class="button ghost icon end"
          href="/guide"
          aria-label="How it works"
          data-tip="How it works"
        >
          <Icon name={icons.info}/>
        </a>
        <button
          class="ghost icon"
          aria-label="Sign out"
          data-tip="Sign out"
          on.click={Server.sign_out("/")}
        >
          <Icon name={icons.log_out}/>
        </button>
      </div>
    </header>
    children()
  </div>
}

view NavLink(to: Href, icon: icons.Drawing, children: view()) {
  live section = "/{router.segments().first() else ""}"

  <a href={to} aria-current={if @section == to.text() { "page" }}>
    <Icon name={icon}/>
    children()
  </a>
}

// An input and its label. If what's typed is refused, Stet puts the reason after the label, inside
// the div.
pub view Field(label: Str, ...input) {<div><label>{label} <input .../></label></div>}
