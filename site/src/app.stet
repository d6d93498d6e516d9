// The page. Each screen is a view with an address. To add one, write it in a file of its own and
// import that file here.
import calls { CallError }
import site
import ./layout { Brand, Layout }
import ./account_screen
import ./home_screen
import ./item_screen
import ./items_screen
import ./join_screen
import ./meeting_screen
import ./members_screen
import ./people_screen
import ./record_screens
import ./reset_screens
import ./sign_in { SignInForm }

// The page's settings, which an ordinary app leaves as they are.
const config = site.Config {}

// This takes a screen's place if there's no such address, or if a query that the screen awaits is
// refused. It's drawn inside whichever of that screen's layouts did load.
view ErrorPage(error: CallError) at else in Layout {
  // If a session has just ended, the layout is already offering a sign-in.
  if error.kind is :signed_out and not Server.session_ended {
    <Welcome/>
  } else {
    <div class="stack public">
      <h1>{error.message}</h1>
      <a href="/">"Go to your teams"</a>
    </div>
  }
}

view Welcome() {
  <main class="welcome">
    <div class="stack">
      <Brand/>
      <p class="pitch">"Tick who is in the room, and the agenda is done."</p>
      <div class="time-bar" aria-hidden="true">
        <span style.width="42%">"Budget"</span>
        <span style.width="28%">"Venue"</span>
        <span style.width="18%">"Rota"</span>
      </div>
      <p class="muted">
        "Your team keeps one list of action items. Each meeting takes those whose people are present, as many as fit, starting with whatever has been passed over most since it was last discussed."
      </p>
    </div>
    <SignInForm/>
  </main>
}
