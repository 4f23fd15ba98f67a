// How a review that's set aside is marked, and how an admin sets one aside or restores it.
import calls
import icons { Icon }
import router
import widgets/dialog
import widgets/toasts
import ../../src/moderation { Standing }
import ../../src/reviews { Review }
import ./layout { Field }
import ./review_row { ReviewRow }

pub view SetAsideNote(reason: Str) {
  <p class="set-aside">
    <Icon name={icons.ban}/><span class="written">"Set aside: {reason}"</span>
  </p>
}

// The review that an admin is deciding on, as it was when they chose it. Its row can't hold the
// dialog, since a correction may move that to another list, or take its button away.
var chosen: Review? = none

pub view SetAsideButton(review: Review) {
  live verb = if review.set_aside is none { "Set aside" } else { "Restore" }

  <button
    class="ghost small end"
    aria-label="{@verb} {review.driver}'s review of {review.yard_name}, {review.visit.trip().phrase()}"
    on.click={@chosen = review}
  >
    "{@verb}…"
  </button>
}

// The layout draws this once.
pub view SetAsideDialog() {
  task close_on_leaving {
    restart on router.url

    @chosen = none
  }

  if @chosen is some(review) { <Decision review={review} on.close={@chosen = none}/> }
}

view Decision(review: Review, on.close) {
  live decision =
    calls.deciding_on(Standing { id: review.id, visit: review.visit, set_aside: review.set_aside })
  live question = if review.set_aside is none {
    "Set this review aside?"
  } else {
    "Restore this review?"
  }

  <dialog.Dialog class="form-dialog" aria-label={@question} on.close={on.close()}>
    <h2>{@question}</h2>
    <form
      on.submit={
        if review.set_aside is none {
          await Server.moderation.set_aside(@decision.seen, form)
          toasts.show("The review has been set aside.")
        } else {
          await Server.moderation.restore(@decision.seen)
          toasts.show("The review counts again.")
        }

        on.close()
      }
    >
      <ul class="reviews">
        <ReviewRow review={Review { ..review, may_set_aside: false }} names_yard={true}/>
      </ul>
      if review.set_aside is none {
        <Field label="Reason" name="reason" required autocomplete="off" autofocus/>
        <p class="muted">"It will vouch for no trip. Everyone still sees it, with your reason."</p>
      } else {
        <p class="muted">"It will vouch for trips again."</p>
      }
      <footer>
        <button type="button" on.click={on.close()}>"Cancel"</button>
        <button class="primary">
          if review.set_aside is none { "Set aside" } else { "Restore" }
        </button>
      </footer>
    </form>
  </dialog.Dialog>
}
