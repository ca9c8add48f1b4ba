// The frames that go around the screens.
import avatar { Avatar }
import icons { Icon }
import router
import widgets/dialog
import widgets/toasts
import widgets/tooltips
import ./sign_in { SignInAgain }
import ../../src/account

// Goes around every screen.
pub view Layout(children: view()) {
  <title>"Lunch Across the Office"</title>
  if Server.session_ended { <SignInAgain/> }

  // An invisible screen keeps its typing and its scroll position.
  <div class.signed-out={Server.session_ended}>children()</div>
  <dialog.ConfirmDialog/>
  <toasts.ToastList/>
  <tooltips.Tooltips/>

  // The last title wins, and the screen's may be private.
  if Server.session_ended { <title>"Sign in again"</title> }
}

// Goes around the screens that a visitor can open.
pub view Lobby(children: view()) in Layout {
  <main class="flow narrow">children()</main>
}

// Goes around the screens that need an account.
pub view Shell(children: view()) in Layout {
  live me = await Server.account.me()

  task live { await Server.follow_changes() }

  <div class="shell">
    <header>
      <a class="brand" href="/"><Icon name={icons.sandwich}/>"Lunch Across the Office"</a>
      <nav>
        <a href="/" aria-current={current_if("")}><Icon name={icons.utensils}/>"Lunch"</a>
        <a href="/colleagues" aria-current={current_if("colleagues")}>
          <Icon name={icons.users}/>"Colleagues"
        </a>
        <a href="/map" aria-current={current_if("map")}><Icon name={icons.waypoints}/>"Map"</a>
        if @me.is_organizer {
          <a href="/rounds" aria-current={current_if("rounds")}>
            <Icon name={icons.calendar}/>"Rounds"
          </a>
          <a href="/people" aria-current={current_if("people")}>
            <Icon name={icons.key_round}/>"Accounts"
          </a>
        }
      </nav>
      <div class="row">
        <a href="/account" aria-label="Your profile" data-tip="Your profile">
          <Avatar name={@me.profile.name}/>
        </a>
        <button
          class="ghost icon"
          aria-label="Sign out"
          data-tip="Sign out"
          on.click={Server.sign_out("/")}
        >
          <Icon name={icons.log_out}/>
        </button>
      </div>
    </header>
    <main class="flow">children()</main>
  </div>
}

fn current_if(section: Str) -> Literal? {
  if (router.segments().first() else "") == section { "page" } else { none }
}

// An input and its label. If what's typed is refused, Stet puts the reason after the label, inside
// the div.
pub view Field(label: Str, ...input) {<div><label>{label} <input .../></label></div>}
