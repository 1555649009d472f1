// The frames that go around the screens.
import avatar { Avatar }
import icons { Icon }
import router
import widgets/dialog
import widgets/toasts
import ../../src/account
import ./sign_in { SignInAgain }

// Goes around every screen.
pub view Layout(children: view()) {
  <title>"Vouched For at Sea"</title>
  if Server.session_ended { <SignInAgain/> }

  // An invisible screen keeps its typing and its scroll position.
  <div class.signed-out={Server.session_ended}>children()</div>

  // The last title wins, and the screen's may be private.
  if Server.session_ended { <title>"Sign in again"</title> }
}

// Goes around the screens that need an account.
pub view Shell(children: view()) in Layout {
  live me = await Server.account.me()

  // Shows what other people have done meanwhile.
  task live { await Server.follow_changes() }

  <div class="shell side">
    <header>
      <a class="brand" href="/"><Icon name={icons.sailboat}/>"Vouched For at Sea"</a>
      <nav>
        <NavLink href="/" section=""><Icon name={icons.compass}/>"Home"</NavLink>
        if not @me.is_waiting {
          <NavLink href="/crew" section="crew"><Icon name={icons.users}/>"Crew"</NavLink>
          <NavLink href="/deliveries" section="deliveries">
            <Icon name={icons.ship}/>"Deliveries"
          </NavLink>
          <NavLink href="/passages" section="passages">
            <Icon name={icons.route}/>"Passages"
          </NavLink>
          <NavLink href="/logbook" section="logbook">
            <Icon name={icons.book_open}/>"Logbook"
          </NavLink>
          <NavLink href="/appointments" section="appointments">
            <Icon name={icons.anchor}/>"Appointments"
          </NavLink>
        }
        if @me.is_manager {
          <NavLink href="/people" section="people"><Icon name={icons.key_round}/>"People"</NavLink>
        }
      </nav>
      <div class="row me">
        <a href="/account" aria-label="Your account">
          <Avatar name={@me.profile.name}/>
          <span class="wide-only">{@me.profile.name}</span>
        </a>
        <button
          class="ghost icon"
          aria-label="Sign out"
          title="Sign out"
          on.click={Server.sign_out("/")}
        >
          <Icon name={icons.log_out}/>
        </button>
      </div>
    </header>
    <main class="flow">children()</main>
  </div>
  <dialog.ConfirmDialog/>
  <toasts.ToastList/>
}

// `section` is how the addresses begin on which this link is marked as the current one.
view NavLink(section: Str, children: view(), ...a) {
  <a aria-current={if (router.segments().first() else "") == section { "page" }} ...>
    children()
  </a>
}

// Goes around the forms that a visitor sees.
pub view Doorway(children: view()) {
  <main class="doorway">
    <section class="pitch">
      <Icon name={icons.sailboat}/>
      <h1>"Vouched For at Sea"</h1>
      <p>
        "Crew references for yacht deliveries out of Cape Town. Sail together, vouch for your shipmates, and follow any sailor's level back to the manager's appointments."
      </p>
    </section>
    <section class="stack">children()</section>
  </main>
}

// An input and its label. If what's typed is refused, Stet puts the reason after the label, inside
// the div.
pub view Field(label: Str, ...input) {<div><label>{label} <input .../></label></div>}
