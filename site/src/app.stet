// The page. Each screen is a view with an address, in one of the files that's imported here.
import calls { CallError }
import site
import ./layout { Layout }
import ./account_screen
import ./approval_screen
import ./fleet_screen
import ./new_review_screen
import ./people_screen
import ./repeat_screen
import ./reset_screens
import ./reviews_screen
import ./run_forms
import ./run_screen
import ./runs_screen
import ./welcome { Refusal, Welcome }
import ./yard_screen
import ./yards_screen

const config = site.Config {}

// This takes a screen's place if there's no such address, or if a query that the screen awaits is
// refused.
view ErrorPage(error: CallError) at else in Layout {
  // If a session has just ended, the layout is already offering a sign-in.
  if error.kind is :signed_out and not Server.session_ended {
    <Welcome/>
  } else {
    <Refusal message={error.message}/>
  }
}
