// What goes around the screens.
import avatar { Avatar }
import icons { Icon }
import router
import widgets/dialog
import widgets/menus
import widgets/toasts
import widgets/tooltips
import ../../src/account
import ./sign_in { SignInAgain }

// Goes around every screen, including the sign-in form.
pub view Layout(children: view()) {
  <title>"Kiln Loads"</title>
  if Server.session_ended { <SignInAgain/> }

  // An invisible screen keeps its typing and its scroll position.
  <div class.signed-out={Server.session_ended}>children()</div>
  <dialog.ConfirmDialog/>
  <toasts.ToastList/>
  <tooltips.Tooltips/>

  // The last title wins, and the screen's may be private.
  if Server.session_ended { <title>"Sign in again"</title> }
}

// Goes around the screens that need no account.
pub view VisitorLayout(children: view()) in Layout { <main class="flow narrow">children()</main> }

// Goes around the screens that need one.
pub view Shell(children: view()) in Layout {
  live name = await Server.account.my_name()
  live is_master = await Server.account.is_master()

  task live { await Server.follow_changes() }

  <div class="shell">
    <header>
      <a class="brand" href="/"><Icon name={icons.flame}/>"Kiln Loads"</a>
      <nav>
        <a href="/" aria-current={if is_in("") { "page" }}>
          <Icon name={icons.calendar_range}/>"Schedule"
        </a>
        <a href="/lots" aria-current={if is_in("lots") or is_in("new-lot") { "page" }}>
          <Icon name={icons.layers}/>"Lots"
        </a>
        <a href="/kinds" aria-current={if is_in("kinds") { "page" }}>
          <Icon name={icons.trees}/>"Drying days"
        </a>
        <a href="/calendar" aria-current={if is_in("calendar") { "page" }}>
          <Icon name={icons.calendar_days}/>"Calendar"
        </a>
        <a href="/history" aria-current={if is_in("history") { "page" }}>
          <Icon name={icons.archive}/>"History"
        </a>
      </nav>
      <div class="row"><AccountMenu name={@name} is_master={@is_master}/></div>
    </header>
    <main class="flow">children()</main>
  </div>
}

fn is_in(section: Str) -> Bool { (router.segments().first() else "") == section }

view AccountMenu(name: Str, is_master: Bool) {
  <menus.Menu class="ghost account" aria-label="Account menu">
    view label() {
      <Avatar name={name}/>
      <span>{name}</span>
    }
    if is_master {
      <menus.MenuLink href="/people">"People"</menus.MenuLink>
      <menus.MenuLink href="/time-zone">"Time zone"</menus.MenuLink>
    }
    <menus.MenuLink href="/account">"Your account"</menus.MenuLink>
    <menus.MenuItem on.click={Server.sign_out("/")}>"Sign out"</menus.MenuItem>
  </menus.Menu>
}
