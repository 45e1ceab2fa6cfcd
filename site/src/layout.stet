// What the screens share.
import avatar { Avatar }
import icons { Icon }
import router
import widgets/dialog
import widgets/menus
import widgets/toasts
import widgets/tooltips
import ../../src/account
import ./sign_in { SignInAgain }
import ./unsaved_typing { TypingNotices, UnsavedDrafts }

// Goes around every screen.
pub view Layout(children: view()) {
  <title>"Two Ways to Ask"</title>
  if Server.session_ended { <SignInAgain/> }
  <TypingNotices/>

  // An invisible screen keeps its typing and its scroll position.
  <div class.signed-out={Server.session_ended}>children()</div>
  <dialog.ConfirmDialog/>
  <toasts.ToastList/>
  <tooltips.Tooltips/>

  // The last title wins, and the screen's may be private.
  if Server.session_ended { <title>"Sign in again"</title> }
}

// Goes around the screens that need no account.
pub view Plain(children: view()) in Layout {
  <main class="flow narrow"><Brand/> children()</main>
}

// Goes around the screens that need one.
pub view Shell(children: view()) in Layout {
  live me = await Server.account.me()

  // Counts move as people take part, and the results appear the moment that a survey closes.
  task live { await Server.follow_changes() }

  <div class="shell">
    <header>
      <Brand/>
      <nav>
        <NavLink href="/" section="" icon={icons.message_circle_question}>"Take part"</NavLink>
        <NavLink href="/results" section="results" icon={icons.chart_bar}>"Results"</NavLink>
        if @me.is_researcher or @me.has_surveys {
          <NavLink href="/research" section="research" icon={icons.flask_conical}>
            "My surveys"
          </NavLink>
        }
        if @me.is_researcher {
          <NavLink href="/people" section="people" icon={icons.users}>"People"</NavLink>
        }
      </nav>
      <div class="row">
        <menus.Menu class="ghost" aria-label="Account menu">
          view label() {
            <Avatar name={@me.name}/> <span class="wide-only own-name" dir="auto">{@me.name}</span>
          }
          <menus.MenuLink href="/account">"Your account"</menus.MenuLink>
          <menus.MenuItem on.click={Server.sign_out("/")}>"Sign out"</menus.MenuItem>
        </menus.Menu>
      </div>
    </header>
    <main class="flow">children()<UnsavedDrafts/></main>
  </div>
}

view NavLink(section: Str, icon: icons.Drawing, children: view(), ...a) {
  live is_current = (router.segments().first() else "") == section

  <a aria-current={if @is_current { "page" }} ...>
    <Icon name={icon}/>children()
  </a>
}

pub view Brand() {
  <a class="brand" href="/">
    <svg viewBox="0 0 32 32" aria-hidden="true">
      <path class="side-a" d="M6 3h11a5 5 0 0 1 5 5v2a5 5 0 0 1-5 5H1V8a5 5 0 0 1 5-5z"/>
      <path class="side-b" d="M15 17h11a5 5 0 0 1 5 5v7H15a5 5 0 0 1-5-5v-2a5 5 0 0 1 5-5z"/>
    </svg>
    "Two Ways to Ask"
  </a>
}

// An input and its label. If what's typed is refused, Stet puts the reason after the label, inside
// the div.
pub view Field(label: Str, ...input) {<div><label>{label} <input .../></label></div>}
