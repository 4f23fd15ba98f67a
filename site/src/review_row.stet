// One review in a list, with buttons for the driver who wrote it and for an admin.
import calls
import editing { Draft }
import locale
import widgets/dialog
import widgets/toasts
import ../../share/fit
import ../../src/reviews { Report, Review }
import ./badges { LightIcon, VerdictBadge, as_verdict }
import ./set_aside_views { SetAsideButton, SetAsideNote }
import ./visit_fields { VisitFields }

// `remark` goes at the end, and says how the review bears on an answer. `is_new` marks a warning
// that a run wasn't approved over.
pub view ReviewRow(
  review: Review,
  names_yard: Bool = false,
  remark: Str = "",
  is_new: Bool = false,
) {
  live visit = review.visit

  <li class="review" class.uncounted={review.set_aside is not none} tabindex="-1">
    if names_yard {
      <h2><a href="/yards/{review.yard_id}">{review.yard_name}</a></h2>
    }
    <div class="row headline">
      if is_new { <span class="badge new">"New"</span> }
      <VerdictBadge verdict={as_verdict(@visit.rating)}/>
      <strong><LightIcon light={@visit.light}/>{@visit.trip().phrase()}</strong>
    </div>
    if review.set_aside is some(reason) { <SetAsideNote reason={reason}/> }
    if not @visit.note.is_blank() {
      <p class="written">{@visit.note}</p>
    }
    <div class="row">
      <small class="muted byline">
        "{review.driver}, {locale.date(@visit.day)}"
        if review.is_edited { " (edited)" }
      </small>
      if review.driver_email is some(email) { <small class="muted email">{email}</small> }
      if review.may_change { <ChangeButtons review={review}/> }
      if review.may_set_aside { <SetAsideButton review={review}/> }
    </div>
    if review.listed_as is some(listing) {
      <small class="warning">"Written when this yard was listed as {listing}."</small>
    }
    if not remark.is_empty() {
      <small class="remark">{remark}</small>
    }
  </li>
}

view ChangeButtons(review: Review) {
  live decision = calls.deciding_on(Report { id: review.id, visit: review.visit })
  live name = "{review.yard_name}, {review.visit.trip().phrase()}"
  var is_editing = false

  <div class="end">
    <button class="ghost small" aria-label="Edit {@name}" on.click={@is_editing = true}>
      "Edit"
    </button>
    <button
      class="ghost small"
      aria-label="Remove {@name}"
      on.click={
        detail = if review.set_aside is none {
          "It will stop counting in this yard's answers."
        } else {
          "It's set aside, so this yard's answers won't change."
        }

        if await dialog.confirm(
          "Remove your review?",
          detail: detail,
          accept: "Remove",
          is_destructive: true,
        ) {
          await Server.reviews.remove(@decision.seen)
          toasts.show("Your review has been removed.")
        }
      }
    >
      "Remove"
    </button>
  </div>
  if @is_editing {
    <ReviewEditor review={review} key={review.id} on.close={@is_editing = false}/>
  }
}

view ReviewEditor(review: Review, on.close) {
  var draft = Draft.of(review.visit)

  <dialog.Dialog class="form-dialog" aria-label="Edit your review" on.close={on.close()}>
    <h2>"Your review of {review.yard_name}"</h2>
    <form
      edits={edit @draft}
      key={review.id}
      on.submit={
        await Server.reviews.update(review.id, form)
        on.close()
      }
    >
      if review.set_aside is some(reason) { <SetAsideNote reason={reason}/> }
      <VisitFields visit={edit @draft} set_aside={review.set_aside.map(_ => review.visit)}/>
      <footer>
        <button type="button" on.click={on.close()}>"Cancel"</button>
        <button class="primary">"Save"</button>
      </footer>
    </form>
  </dialog.Dialog>
}
