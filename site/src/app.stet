// The page. Each screen is a view with an address. Its file has to be imported here.
import calls { CallError }
import site
import ./layout { Plain }
import ./account_screen
import ./home_screen
import ./invitation_screen
import ./pond_screen
import ./reset_screens
import ./round_screen
import ./scores_screen
import ./sign_in { SignInForm }

// The page's settings, which an ordinary app leaves as they are.
const config = site.Config {}

// This takes a screen's place if there's no such address, or if a query that the screen awaits is
// refused.
view ErrorPage(error: CallError) at else in Plain {
  // If a session has just ended, the layout is already offering a sign-in.
  if error.kind is :signed_out and not Server.session_ended {
    <SignInForm/>
  } else {
    <h1>{error.message}</h1>
    <a href="/">"Go to your ponds"</a>
  }
}
