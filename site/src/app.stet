// The page. Each screen is a view with an address, in one of the files that's imported here.
import calls { CallError }
import ./layout { Doorstep, Layout }
import ./account_screen
import ./decision_screen
import ./decisions_screen
import ./measure_screen
import ./measures_screen
import ./overview_screen
import ./people_screen
import ./propose_screen
import ./reset_screens
import ./welcome { Welcome }

// This takes a screen's place if there's no such address, or if a query that the screen awaits is
// refused.
view ErrorPage(error: CallError) at else in Layout {
  // If a session has just ended, the layout is already offering a sign-in.
  if error.kind is :signed_out and not Server.session_ended {
    <Welcome/>
  } else {
    <main class="flow narrow">
      <h1>{error.message}</h1>
      <a href="/">"Go to the overview"</a>
    </main>
  }
}
