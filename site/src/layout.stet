// The frames that go around the screens.
import avatar { Avatar }
import icons { Icon }
import router
import widgets/dialog
import widgets/toasts
import ../../src/account
import ./sign_in { SignInAgain }

// Goes around every screen.
pub view Layout(children: view()) {
  <title>"Dollars Sent, Naira Spent"</title>
  if Server.session_ended { <SignInAgain/> }

  // An invisible screen keeps its typing and its scroll position.
  <div class.signed-out={Server.session_ended}>children()</div>
  <dialog.ConfirmDialog/>
  <toasts.ToastList/>

  // The last title wins, and the screen's may be private.
  if Server.session_ended { <title>"Sign in again"</title> }
}

// Goes around the screens that need no account.
pub view Doorway(children: view()) in Layout { <main class="flow narrow">children()</main> }

// Goes around the screens that need an account.
pub view Shell(children: view()) in Layout {
  live me = await Server.account.me()
  live section = router.segments().first() else ""

  // Shows what's done in Houston and at home as it happens.
  task live { await Server.follow_changes() }

  <div class="shell side">
    <header>
      <a class="brand" href="/"><Icon name={icons.landmark}/>"Dollars & Naira"</a>
      <nav>
        <a href="/" aria-current={if @section is "" | "remittances" { "page" }}>
          <Icon name={icons.send}/>"Remittances"
        </a>
        <a href="/expenses" aria-current={if @section == "expenses" { "page" }}>
          <Icon name={icons.receipt_text}/>"Spending"
        </a>
        if @me.duties.has(:follow_review) {
          <a href="/review" aria-current={if @section == "review" { "page" }}>
            <Icon name={icons.inbox}/>"Review"
          </a>
        }
        if @me.duties.has(:manage_people) {
          <a href="/people" aria-current={if @section == "people" { "page" }}>
            <Icon name={icons.users}/>"People"
          </a>
        }
      </nav>
      <a class="row me" href="/account" aria-label="Your account">
        <Avatar name={@me.name}/>
        <span class="wide-only">{@me.name} <small>{@me.role.title()}</small></span>
      </a>
    </header>
    <main class="flow">children()</main>
  </div>
}

// An input and its label. If what's typed is refused, Stet puts the reason after the label, inside
// the div.
pub view Field(label: Str, ...input) {<div><label>{label} <input .../></label></div>}
