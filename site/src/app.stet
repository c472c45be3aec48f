// The page. Each screen is a view with an address. Its file has to be imported here.
import calls { CallError }
import site
import ./layout { Brand, Layout }
import ./account_screen
import ./home_screen
import ./invitation_screen
import ./pond_screen
import ./reset_screens
import ./round_screen
import ./rules_screen
import ./scores_screen
import ./welcome { Welcome }

// A device's date may be wrong by any amount, so nothing that the page shows depends on it.
claim never uses Clock.now

// The page's settings, which an ordinary app leaves as they are.
const config = site.Config {}

// This takes a screen's place if there's no such address, or if a query that the screen awaits is
// refused.
view ErrorPage(error: CallError) at else in Layout {
  // If a session has just ended, the layout is already offering a sign-in.
  if error.kind is :signed_out and not Server.session_ended {
    <Welcome/>
  } else {
    <div class="shell">
      <header><Brand/></header>
      <main class="flow narrow">
        <h1>{error.message}</h1>
        <div><a class="button" href="/">"Go to your ponds"</a></div>
      </main>
    </div>
  }
}
