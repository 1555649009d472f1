// The page. Each screen is a view with an address. To add one, write it in a file of its own and
// import that file here.
import calls { CallError }
import icons { Icon }
import site
import ./layout { Doorway, Layout }
import ./account_screen
import ./appointments_screen
import ./crew_screen
import ./deliveries_screen
import ./delivery_screen
import ./home_screen
import ./logbook_screen
import ./passage_screen
import ./passages_screen
import ./people_screen
import ./profile_screen
import ./reset_screens
import ./sign_in { SignInForm }

// The page's settings, which an ordinary app leaves as they are.
const config = site.Config {}

// This takes a screen's place if there's no such address, or if a query that the screen awaits is
// refused.
view ErrorPage(error: CallError) at else in Layout {
  // If a session has just ended, the layout is already offering a sign-in.
  if error.kind is :signed_out and not Server.session_ended {
    <Doorway><SignInForm/></Doorway>
  } else if error.code == "waiting" {
    <Waiting/>
  } else {
    <div class="notice-page">
      <Icon name={icons.life_buoy}/>
      <h1>{error.message}</h1>
      <a class="button" href="/">"Go home"</a>
    </div>
  }
}

// The screen that they asked for takes this one's place as soon as they're let in.
view Waiting() {
  <div class="notice-page">
    <Icon name={icons.anchor}/>
    <h1>"You're on the dock"</h1>
    <p>"Your account is ready. You'll see the crew here once the manager has let you in."</p>
    <a class="button" href="/account">"Fill in your profile"</a>
  </div>
}
