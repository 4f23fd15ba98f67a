// What the screens share.
import avatar { Avatar }
import drafts
import icons { Icon }
import router
import time
import widgets/dialog
import widgets/toasts
import widgets/tooltips
import ../../src/account { Me }
import ../../src/run_lists
import ./calendar { calendar }
import ./set_aside_views { SetAsideDialog }
import ./sign_in { SignInAgain }

// Goes around every screen, including those that a visitor sees.
pub view Layout(children: view()) {
  <title>"Will My Tanker Fit"</title>
  if Server.session_ended { <SignInAgain/> }

  // An invisible screen keeps its typing and its scroll position.
  <div class.signed-out={Server.session_ended}>children()</div>

  // The last title wins, and the screen's may be private.
  if Server.session_ended { <title>"Sign in again"</title> }
}

// Goes around the screens that need an account.
pub view Shell(children: view()) in Layout {
  live me = await Server.account.me()

  // An answer that's on the screen changes as soon as a driver's review does.
  task live { await Server.follow_changes() }

  <div class="shell">
    <header>
      <a class="brand" href="/"><Icon name={icons.truck}/>"Will My Tanker Fit"</a>
      if @me.may.has(:look) { <Sections me={@me}/> }
      <div class="row">
        <a class="account-link" href="/account" aria-label="Your account">
          <Avatar name={@me.name}/><span class="wide-only">{@me.name}</span>
        </a>
        <button class="ghost small wide-only" on.click={Server.sign_out("/")}>"Sign out"</button>
      </div>
    </header>
    <main class="flow">children() <drafts.UnsavedDrafts/></main>
  </div>
  <dialog.ConfirmDialog/>
  <SetAsideDialog/>
  <toasts.ToastList/>
  <tooltips.Tooltips/>
}

view Sections(me: Me) {
  live section = router.segments().first() else "yards"
  live reader = calendar()

  <nav>
    <Section href="/" is_open={@section == "yards"}><Icon name={icons.warehouse}/>"Yards"</Section>
    <Section href="/runs" is_open={@section == "runs"}>
      <Icon name={icons.route}/>"Runs"
      if @reader.today is some(today) { <RunsToCheck today={today}/> }
    </Section>
    <Section href="/reviews" is_open={@section == "reviews"}>
      <Icon name={icons.message_square_text}/>"Reviews"
    </Section>
    if me.may.has(:review) {
      <Section href="/review" is_open={@section == "review"}>
        <Icon name={icons.square_pen}/>"Write a review"
      </Section>
    }
    if me.may.has(:manage_fleet) {
      <Section href="/fleet" is_open={@section == "fleet"}>
        <Icon name={icons.truck}/>"Fleet"
      </Section>
    }
    if me.may.has(:manage_drivers) {
      <Section href="/people" is_open={@section == "people"}>
        <Icon name={icons.users}/>"People"
      </Section>
    }
  </nav>
}

view RunsToCheck(today: time.Date) {
  live count = Server.run_lists.count_to_check(today)

  if @count is some(number) and number > 0 {
    <span class="badge danger to-check">
      "{number}"<span class="sr-only">" to check again"</span>
    </span>
  }
}

view Section(is_open: Bool, children: view(), ...a) {
  <a aria-current={if is_open { "page" }} ...>
    children()
  </a>
}

// Goes around the screens that work without an account.
pub view Doorway(children: view()) in Layout {
  <main class="flow narrow">children()</main>
}

// An input and its label. If what's typed is refused, Stet puts the reason after the label, inside
// the div.
pub view Field(label: Str, ...input) {<div><label>{label} <input .../></label></div>}
