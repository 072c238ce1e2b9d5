// The frames that go around the screens.
import avatar { Avatar }
import icons { Icon }
import router
import widgets/dialog
import widgets/toasts
import widgets/tooltips
import ../../src/account
import ./sign_in { SignInAgain }
import ./typed { shown }

// Goes around every screen.
pub view Layout(children: view()) {
  <title>"Dollars Sent, Naira Spent"</title>
  if Server.session_ended { <SignInAgain/> }

  // An invisible screen keeps its typing and its scroll position.
  <div class.signed-out={Server.session_ended}>children()</div>
  <dialog.ConfirmDialog/>
  <toasts.ToastList/>
  <tooltips.Tooltips/>

  // The last title wins, and the screen's may be private.
  if Server.session_ended { <title>"Sign in again"</title> }
}

// Goes around the screens that need no account.
pub view Doorway(children: view()) in Layout { <main class="flow narrow">children()</main> }

// Goes around the screens that need an account.
pub view Shell(children: view()) in Layout {
  live me = await Server.account.me()

  // Shows what's done in Houston and at home as it happens.
  task live { await Server.follow_changes() }

  <div class="shell side">
    <header>
      <a class="brand" href="/"><Icon name={icons.landmark}/>"Dollars & Naira"</a>
      <nav>
        <NavLink to="/" icon={icons.layout_dashboard}>"Overview"</NavLink>
        <NavLink to="/remittances" icon={icons.send}>"Remittances"</NavLink>
        <NavLink to="/expenses" icon={icons.receipt_text}>"Spending"</NavLink>
        if @me.duties.has(:follow_review) {
          <NavLink to="/review" icon={icons.inbox}>"Review"</NavLink>
        }
        <NavLink to="/statements" icon={icons.file_text}>"Statements"</NavLink>
        <NavLink to="/history" icon={icons.history}>"History"</NavLink>
        if @me.duties.has(:manage_people) {
          <NavLink to="/people" icon={icons.users}>"People"</NavLink>
        }
      </nav>
      <a class="row me" href="/account" aria-label="Your account">
        <Avatar name={@me.name}/>
        <span class="wide-only">{shown(@me.name)} <small>{@me.role.title()}</small></span>
      </a>
    </header>
    <main class="flow">children()</main>
  </div>
}

view NavLink(to: Href, icon: icons.Drawing, children: view()) {
  live is_current = to.text() == "/{router.segments().first() else ""}"

  <a href={to} aria-current={if @is_current { "page" }}>
    <Icon name={icon}/><span>children()</span>
  </a>
}

// An input and its label. If what's typed is refused, Stet puts the reason after the label, inside
// the div.
pub view Field(label: Str, ...input) {<div><label>{label} <input .../></label></div>}
