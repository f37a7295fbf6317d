// The frames that go around the screens.
import avatar { Avatar }
import drafts
import icons { Icon }
import router
import widgets/dialog
import widgets/menus
import widgets/toasts
import ../../src/account { Me }
import ../../src/checks
import ./sign_in { SignInAgain }

// Goes around every screen.
pub view Layout(children: view()) {
  <title>"Taps Really Won"</title>
  if Server.session_ended { <SignInAgain/> }

  // An invisible screen keeps its typing and its scroll position.
  <div class.signed-out={Server.session_ended}>children()</div>
  <dialog.ConfirmDialog/>
  <toasts.ToastList/>

  // The last title wins, and the screen's may be private.
  if Server.session_ended { <title>"Sign in again"</title> }
}

// Goes around the screens that need an account.
pub view Shell(children: view()) in Layout {
  live me = await Server.account.me()
  live due_count = Server.checks.due_count()
  live section = Text(router.segments().first() else "")

  // Shows what the other reps have done meanwhile.
  task live { await Server.follow_changes() }

  <div class="shell side">
    <header>
      <a class="brand" href="/"><Icon name={icons.beer}/>"Taps Really Won"</a>
      <nav aria-label="Main">
        <a href="/" aria-current={if @section == "" { "page" }}>
          <Icon name={icons.trophy}/>"Scoreboard"
        </a>
        <a href="/pubs" aria-current={if @section == "pubs" { "page" }}>
          <Icon name={icons.store}/>"Pubs"
        </a>
        <a href="/pitches" aria-current={if @section == "pitches" { "page" }}>
          <Icon name={icons.megaphone}/>"Pitches"
        </a>
        <a href="/checks" aria-current={if @section == "checks" { "page" }}>
          <Icon name={icons.calendar_check}/>"Checks"
          if @due_count is some(count) and count > 0 { <span class="badge warning">{count}</span> }
        </a>
        <a href="/beers" aria-current={if @section == "beers" { "page" }}>
          <Icon name={icons.hop}/>"Beers"
        </a>
        <a href="/rules" class="wide-only" aria-current={if @section == "rules" { "page" }}>
          <Icon name={icons.scale}/>"What counts"
        </a>
        if @me.is_manager {
          <a href="/people" class="wide-only" aria-current={if @section == "people" { "page" }}>
            <Icon name={icons.users}/>"Team"
          </a>
        }
      </nav>
      <div class="row"><MyMenu me={@me}/></div>
    </header>
    <main class="flow">children()<drafts.UnsavedDrafts/></main>
  </div>
}

view MyMenu(me: Me) {
  <menus.Menu class="ghost" aria-label="Your menu">
    view label() {
      <Avatar name={me.name}/>
      <span class="my-name wide-only">{me.name}</span>
    }
    // A phone's bar has no room for these two.
    <menus.MenuLink href="/rules" class="narrow-only">"What counts"</menus.MenuLink>
    if me.is_manager {
      <menus.MenuLink href="/people" class="narrow-only">"Team"</menus.MenuLink>
    }
    <menus.MenuLink href="/account">"Your account"</menus.MenuLink>
    <menus.MenuItem on.click={Server.sign_out("/")}>"Sign out"</menus.MenuItem>
  </menus.Menu>
}

// Goes around what someone sees before they've signed in, and around an error.
pub view Doorway(children: view()) {
  <div class="doorway">
    <aside>
      <Icon name={icons.beer}/>
      <strong>"Taps Really Won"</strong>
      <p>"The pub book that tells a tap taken from a rival from a swap of one of our own."</p>
    </aside>
    <main class="stack">children()</main>
  </div>
}

pub view DoorwayLayout(children: view()) in Layout { <Doorway>children()</Doorway> }

// An input and its label. If what's typed is refused, Stet puts the reason after the label, inside
// the div.
pub view Field(label: Str, ...input) {<div><label>{label} <input .../></label></div>}
