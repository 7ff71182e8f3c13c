// The frame around the screens.
import avatar { Avatar }
import icons { Icon }
import router
import tab
import widgets/dialog
import widgets/toasts
import ../../src/account
import ../../src/watch
import ./sign_in { SignInAgain }
import ./silent_teams { silent_count }

// Goes around every screen.
pub view Layout(children: view()) {
  <title>"Where Observers Haven't Been"</title>
  if Server.session_ended { <SignInAgain/> }

  // An invisible screen keeps its typing and its scroll position.
  <div class.signed-out={Server.session_ended}>children()</div>
  <dialog.ConfirmDialog/>
  <toasts.ToastList/>

  // The last title wins, and the screen's may be private.
  if Server.session_ended { <title>"Sign in again"</title> }
}

// Goes around the screens that need no account.
pub view Doorway(children: view()) in Layout { <main class="flow narrow">children()</main> }

// Goes around the screens that need an account.
pub view Shell(children: view()) in Layout {
  live me = await Server.account.me()

  task live { await Server.follow_changes() }

  <div class="shell">
    <header>
      <a class="brand" href="/"><Icon name={icons.vote}/>"Where Observers Haven't Been"</a>
      if @me.is_coordinator { <CoordinatorNav/> }
      <a class="account-link" href="/account" aria-label="Your account">
        <Avatar name={@me.name}/>
      </a>
    </header>
    <main class="flow">children()</main>
  </div>

  // This comes last, so that it wins over any screen's title.
  if @me.is_coordinator { <SilenceTitle/> }
}

// Puts the number of silent teams in the tab's title, where it's seen from other tabs too.
view SilenceTitle() {
  live board = Server.watch.board()
  live silent = silent_count(@board else [])
  live section = capitalized(router.segments().first() else "overview")

  // A hidden tab stops following changes, but a coordinator still needs the warning in its title.
  task keep_watch {
    run while not tab.visible

    loop {
      await sleep(30s)
      Server.refresh()
    }
  }

  if @silent > 0 {
    <title>"({@silent} silent) {@section}"</title>
  }
}

fn capitalized(word: Str) -> Text {
  initial = word.first_bytes(1)
  "{initial.upper_ascii()}{word[initial.size..]}"
}

view CoordinatorNav() {
  live board = Server.watch.board()
  live silent = silent_count(@board else [])

  <nav>
    <NavLink section="" icon={icons.chart_bar}>"Overview"</NavLink>
    <NavLink section="teams" icon={icons.radio}>
      "Teams"
      if @silent > 0 {
        <span class="badge danger">{@silent}<span class="sr-only">" silent"</span></span>
      }
    </NavLink>
    <NavLink section="stations" icon={icons.map_pin}>"Stations"</NavLink>
    <NavLink section="reports" icon={icons.clipboard_list}>"Reports"</NavLink>
    <NavLink section="people" icon={icons.users}>"People"</NavLink>
  </nav>
}

view NavLink(section: Str, icon: icons.Drawing, children: view()) {
  live is_current = (router.segments().first() else "") == section
  live address: Href = if section.is_empty() { "/" } else { "/{section}" }

  <a href={@address} aria-current={if @is_current { "page" }}>
    <Icon name={icon}/>children()
  </a>
}

// An input and its label. If what's typed is refused, Stet puts the reason after the label, inside
// the div.
pub view Field(label: Str, ...input) {<div><label>{label} <input .../></label></div>}
