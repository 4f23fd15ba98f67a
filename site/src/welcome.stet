// What someone sees before they're inside: the way to sign in, or why they can't go on.
import ../../share/fit { Trip, Verdict }
import ../../src/account
import ./badges { VerdictBadge }
import ./sign_in { SignInForm }
import ./tanker_picture { TankerPicture }

pub view Welcome() {
  <main class="welcome">
    <div class="stack">
      <TankerPicture trip={Trip { length: 16.5, light: :dark }}/>
      <h1>"Will my tanker fit?"</h1>
      <p class="muted">
        "Drivers say how each yard went. Dispatchers see what that means for a longer tanker, or a night delivery."
      </p>
      <div class="row">
        for verdict in Verdict.all { <VerdictBadge verdict={verdict}/> }
      </div>
    </div>
    <SignInForm/>
  </main>
}

pub view Refusal(message: Str) {
  live me = Server.account.me()

  <div class="card stack refusal">
    <h1>{message}</h1>
    if @me?.role == :waiting {
      <p>"Tell the office that you've joined. This page will open by itself when you're in."</p>
      <button on.click={Server.sign_out("/")}>"Sign out"</button>
    } else {
      <a class="button" href="/">"Go to the yards"</a>
    }
  </div>
}
