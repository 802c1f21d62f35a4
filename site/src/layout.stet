// The frames that go around the screens.
import avatar { Avatar }
import icons { Icon }
import router
import widgets/dialog
import widgets/toasts
import ../../src/account
import ./clock { ConnectionWarning, MissionClock }
import ./entrance { Entrance }
import ./sign_in { SignInAgain }

// Goes around every screen.
pub view Layout(children: view()) {
  <title>"All Ready at Once"</title>
  if Server.session_ended { <SignInAgain/> }

  // An invisible screen keeps its typing and its scroll position.
  <div class.signed-out={Server.session_ended}>
    children()
    <dialog.ConfirmDialog/>
    <toasts.ToastList/>
  </div>

  // The last title wins, and the screen's may be private.
  if Server.session_ended { <title>"Sign in again"</title> }
}

// Goes around the screens that a visitor can reach.
pub view Doorway(children: view()) in Layout {
  <Entrance>children()</Entrance>
}

// Goes around the screens that need an account.
pub view Shell(children: view()) in Layout {
  live name = await Server.account.my_name()
  live is_staff = await Server.account.is_staff()
  live section = router.segments().first() else "polls"

  task live { await Server.follow_changes() }

  <div class="shell">
    <header>
      <a class="brand" href="/"><Icon name={icons.balloon}/>"All Ready at Once"</a>
      <nav>
        <a href="/" aria-current={if @section == "polls" { "page" }}>
          <Icon name={icons.chart_no_axes_gantt}/>"Polls"
        </a>
        if @is_staff {
          <a href="/people" aria-current={if @section == "people" { "page" }}>
            <Icon name={icons.users}/>"Team"
          </a>
        }
        <a href="/account" aria-current={if @section == "account" { "page" }}>
          <Icon name={icons.key_round}/>"Account"
        </a>
      </nav>
      <div class="row">
        <MissionClock/>
        <Avatar name={@name} class="wide-only" title={@name}/>
        <button class="ghost small" on.click={Server.sign_out("/")}>"Sign out"</button>
      </div>
    </header>
    <main class="flow">
      // A board draws this itself, where it can't move an owner's buttons.
      if router.segments().first() != "polls" { <ConnectionWarning/> }
      children()
    </main>
  </div>
}

// An input and its label. If what's typed is refused, Stet puts the reason after the label, inside
// the div.
pub view Field(label: Str, ...input) {<div><label>{label} <input .../></label></div>}
