// The page. Each screen is a view with an address, in one of the files that's imported here.
import calls { CallError }
import site
import ./layout { Layout }
import ./account_screen
import ./approval_screen
import ./drop_fields { unadded_drop }
import ./fleet_screen
import ./new_review_screen
import ./people_screen
import ./repeat_screen
import ./reset_screens
import ./reviews_screen
import ./run_forms
import ./run_screen
import ./runs_screen
import ./welcome { Refusal, Welcome }
import ./yard_screen
import ./yards_screen
import ../../src/runs

// No form saves a run while "Add a drop" holds a drop that hasn't been added.
claim before Server.runs.add(_) { unadded_drop.check_is_blank returned _ }
claim before Server.runs.update(_, _) { unadded_drop.check_is_blank returned _ }

const config = site.Config {}

// This takes a screen's place if there's no such address, or if a query that the screen awaits is
// refused.
view ErrorPage(error: CallError) at else in Layout {
  // If a session has just ended, the layout is already offering a sign-in.
  if error.kind is :signed_out and not Server.session_ended {
    <Welcome/>
  } else {
    <Refusal message={error.message}/>
  }
}
