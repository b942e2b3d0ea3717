// What the screens share.
import avatar { Avatar }
import icons { Icon }
import router
import widgets/dialog
import widgets/menus
import widgets/toasts
import widgets/tooltips
import ../../src/account
import ./sign_in { SignInAgain }

// Goes around every screen.
pub view Layout(children: view()) {
  <title>"Repair Desk"</title>
  if Server.session_ended { <SignInAgain/> }

  // An invisible screen keeps its typing and its scroll position.
  <div class.signed-out={Server.session_ended}>children()</div>
  <dialog.ConfirmDialog/>
  <toasts.ToastList/>
  <tooltips.Tooltips/>

  // The last title wins, and the screen's may be private.
  if Server.session_ended { <title>"Sign in again"</title> }
}

// Goes around the screens that a visitor can see.
pub view VisitorLayout(children: view()) in Layout { <Porch>children()</Porch> }

pub view Porch(children: view()) {
  <main class="flow narrow porch">
    <p class="porch-brand"><Icon name={icons.door_open}/>"Repair Desk"</p>
    children()
  </main>
}

// Goes around the screens that need an account.
pub view Shell(children: view()) in Layout {
  live me = await Server.account.me()

  task live { await Server.follow_changes() }

  // Half days begin and end without anything being saved.
  task follow_clock {
    loop {
      await sleep(5m)
      Server.refresh()
    }
  }

  <div class="shell">
    <header>
      <a class="brand" href="/"><Icon name={icons.door_open}/>"Repair Desk"</a>
      if @me.is_caretaker { <CaretakerLinks/> }
      <div class="row end"><AccountMenu me={@me}/></div>
    </header>
    <main class="flow">children()</main>
  </div>
}

view CaretakerLinks() {
  <nav>
    <NavLink to="plan"><Icon name={icons.calendar_search}/>"Plan"</NavLink>
    <NavLink to="visits"><Icon name={icons.clipboard_check}/>"Visits"</NavLink>
    <NavLink to="jobs"><Icon name={icons.wrench}/>"Jobs"</NavLink>
    <NavLink to="hours"><Icon name={icons.clock}/>"Hours"</NavLink>
    <NavLink to="buildings"><Icon name={icons.building}/>"Buildings"</NavLink>
    <NavLink to="people"><Icon name={icons.users}/>"People"</NavLink>
  </nav>
}

view NavLink(to: Str, children: view()) {
  <a href="/{to}" aria-current={if router.segments().first() == to { "page" }}>
    children()
  </a>
}

view AccountMenu(me: account.Me) {
  <menus.Menu class="ghost" aria-label="Your account">
    view label() {
      <Avatar name={me.name}/><span class="wide-only own-name">{me.name}</span>
    }
    <menus.MenuLink href="/account">"Change your password"</menus.MenuLink>
    <menus.MenuItem on.click={Server.sign_out("/")}>"Sign out"</menus.MenuItem>
  </menus.Menu>
}

// An input and its label. If what's typed is refused, Stet puts the reason after the label, inside
// the div.
pub view Field(label: Str, ...input) {<div><label>{label} <input .../></label></div>}
