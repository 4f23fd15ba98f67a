// The page. Each screen is a view with an address, in one of the files that's imported here.
import calls { CallError }
import site
import ./layout { Layout }
import ./account_screen
import ./fleet_screen
import ./new_review_screen
import ./people_screen
import ./reset_screens
import ./reviews_screen
import ./sign_in { SignInForm }
import ./yard_screen
import ./yards_screen
import ../../src/account

const config = site.Config {}

// This takes a screen's place if there's no such address, or if a query that the screen awaits is
// refused.
view ErrorPage(error: CallError) at else in Layout {
  <main class="flow narrow">
    // If a session has just ended, the layout is already offering a sign-in.
    if error.kind is :signed_out and not Server.session_ended {
      <SignInForm/>
    } else {
      <Refusal message={error.message}/>
    }
  </main>
}

view Refusal(message: Str) {
  live me = Server.account.me()

  // This brings the screen back for someone who is let in while they wait.
  task live { await Server.follow_changes() }

  <div class="card stack refusal">
    <h1>{message}</h1>
    if @me?.role == :waiting {
      <p>"Tell the office that you've joined. This page will open by itself once they have."</p>
      <button on.click={Server.sign_out("/")}>"Sign out"</button>
    } else {
      <a class="button" href="/">"Go to the yards"</a>
    }
  </div>
}
