// The frames that go around the screens.
import avatar { Avatar }
import icons { Icon }
import router
import widgets/dialog
import widgets/toasts
import widgets/tooltips
import ../../src/account
import ./sign_in { SignInAgain }

// Goes around every screen.
pub view Layout(children: view()) {
  <title>"Dollars Sent, Naira Spent"</title>
  if Server.session_ended { <SignInAgain/> }

  // An invisible screen keeps its typing and its scroll position.
  <div class.signed-out={Server.session_ended}>children()</div>
  <dialog.ConfirmDialog/>
  <toasts.ToastList/>
  <tooltips.Tooltips/>

  // The last title wins, and the screen's may be private.
  if Server.session_ended { <title>"Sign in again"</title> }
}

// Goes around the screens that need no account.
pub view Doorway(children: view()) in Layout { <main class="flow narrow">children()</main> }

// Goes around the screens that need an account.
pub view Shell(children: view()) in Layout {
  live me = await Server.account.me()

  // Shows what's done in Houston and at home as it happens.
  task live { await Server.follow_changes() }

  <div class="shell side">
    <header>
      <a class="brand" href="/"><Icon name={icons.landmark}/>"Dollars & Naira"</a>
      <nav>
        <NavLink section="" icon={icons.layout_dashboard}>"Overview"</NavLink>
        <NavLink section="remittances" icon={icons.send}>"Remittances"</NavLink>
        <NavLink section="expenses" icon={icons.receipt_text}>"Spending"</NavLink>
        if @me.duties.has(:follow_review) {
          <NavLink section="review" icon={icons.inbox}>"Review"</NavLink>
        }
        <NavLink section="history" icon={icons.history}>"History"</NavLink>
        if @me.duties.has(:manage_people) {
          <NavLink section="people" icon={icons.users}>"People"</NavLink>
        }
      </nav>
      <a class="row me" href="/account" aria-label="Your account">
        <Avatar name={@me.name}/>
        <span class="wide-only">{@me.name} <small>{@me.role.title()}</small></span>
      </a>
    </header>
    <main class="flow">children()</main>
  </div>
}

view NavLink(section: Str, icon: icons.Drawing, children: view()) {
  live is_current = (router.segments().first() else "") == section

  <a href="/{section}" aria-current={if @is_current { "page" }}>
    <Icon name={icon}/>children()
  </a>
}

// An input and its label. If what's typed is refused, Stet puts the reason after the label, inside
// the div.
pub view Field(label: Str, ...input) {<div><label>{label} <input .../></label></div>}
