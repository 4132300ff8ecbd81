// The frames that go around the screens.
import avatar { Avatar }
import icons { Icon }
import router
import widgets/dialog
import widgets/menus
import widgets/toasts
import widgets/tooltips
import ../../src/account { Me }
import ../../src/to_tell
import ./sign_in { SignInAgain }

// Goes around every screen.
pub view Layout(children: view()) {
  <title>"First in Line"</title>
  if Server.session_ended { <SignInAgain/> }

  // An invisible screen keeps its typing and its scroll position.
  <div class.signed-out={Server.session_ended}>children()</div>

  // The last title wins, and the screen's may be private.
  if Server.session_ended { <title>"Sign in again"</title> }
}

// Goes around the screens that need no account.
pub view Lobby(children: view()) in Layout { <Doorstep>children()</Doorstep> }

pub view Doorstep(children: view()) {
  <main class="flow narrow lobby">
    <hgroup>
      <Icon name={icons.paw_print}/>
      <strong>"First in Line"</strong>
      <p>"The adoption list that keeps every line moving."</p>
    </hgroup>
    children()
  </main>
}

// Goes around the screens that need an account.
pub view Shell(children: view()) in Layout {
  live me = await Server.account.me()

  // Several counselors work from the same lines, so every screen follows what the others do.
  task live { await Server.follow_changes() }

  <div class="shell">
    <header>
      <a class="brand" href="/"><Icon name={icons.paw_print}/>"First in Line"</a>
      <nav>
        if @me.may_keep_records {
          <a href="/" aria-current={current("")}><Icon name={icons.phone_call}/>"Call board"</a>
          <ToTellLink/>
          <a href="/animals" aria-current={current("animals")}><Icon name={icons.dog}/>"Animals"</a>
          <a href="/households" aria-current={current("households")}>
            <Icon name={icons.house}/>"Households"
          </a>
        }
        if @me.may_supervise {
          <a href="/oversight" aria-current={current("oversight")}>
            <Icon name={icons.eye}/>"Oversight"
          </a>
          <a href="/people" aria-current={current("people")}><Icon name={icons.users}/>"People"</a>
        }
      </nav>
      <div class="row"><AccountMenu me={@me}/></div>
    </header>
    <main class="flow">children()</main>
  </div>
  <dialog.ConfirmDialog/>
  <toasts.ToastList/>
  <tooltips.Tooltips/>
}

fn current(section: Str) -> Literal? {
  if (router.segments().first() else "") == section { "page" } else { none }
}

// Shell can't await the count, since a newcomer would be refused it.
view ToTellLink() {
  live count = Server.to_tell.count()

  <a href="/to-tell" aria-current={current("to-tell")}>
    <Icon name={icons.megaphone}/>
    <span>
      "To tell "
      if @count is some(count) { <span class="nav-count">{count.with_commas()}</span> }
    </span>
  </a>
}

view AccountMenu(me: Me) {
  <menus.Menu class="ghost" aria-label="Your account">
    view label() {
      <Avatar name={me.name}/>
      <span class="wide-only">{me.name}</span>
    }
    <menus.MenuLink href="/account">"Account settings"</menus.MenuLink>
    <menus.MenuItem on.click={Server.sign_out("/")}>"Sign out"</menus.MenuItem>
  </menus.Menu>
}
