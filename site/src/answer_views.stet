// An answer, and the reviews behind it.
import ../../share/fit { Rating, Trip, Visit }
import ../../src/answers { Answer }
import ../../src/reviews { Review }
import ./badges { VerdictIcon, verdict_label }
import ./review_row { ReviewRow }
import ./tanker_picture { TankerPicture }

pub view AnswerBanner(answer: Answer) {
  <div class="answer is-{answer.verdict.name}" role="status">
    <div>
      <h2><VerdictIcon verdict={answer.verdict}/>{verdict_label(answer.verdict)}</h2>
      <p class="question">"for {answer.trip.phrase()}"</p>
      <p class="grounds">{grounds(answer)}</p>
    </div>
    <TankerPicture trip={answer.trip}/>
  </div>
}

fn rated(answer: Answer, rating: Rating) -> List<Review> {
  answer.behind.filter(review => review.visit.rating == rating)
}

fn grounds(answer: Answer) -> Text {
  vouch = rated(answer, :easy).size.with_noun("review vouches", "reviews vouch")
  warn = rated(answer, :difficult).size.with_noun("review warns", "reviews warn")
  match answer.verdict {
    :easy => "{vouch} for this trip, and none warns against it."
    :difficult => "{warn} against this trip, and none vouches for it."
    :disputed => "{vouch} for this trip, but {warn} against it."
    :unknown => "No review speaks for this trip, so it may or may not fit."
  }
}

// The warnings come first, since those are what a dispatcher mustn't miss.
pub view ReviewsBehind(answer: Answer) {
  if not answer.behind.is_empty() {
    <section class="behind">
      <h2>"The reviews behind this answer"</h2>
      <ReviewList reviews={rated(answer, :difficult) + rated(answer, :easy)} trip={answer.trip}/>
    </section>
  }
}

pub view ReviewList(reviews: [Review], trip: Trip?) {
  var limit = 20

  <ul class="reviews" tabindex="-1">
    for review in reviews[..min(reviews.size, @limit)] {
      <ReviewRow review={review} remark={trip.map(asked => remark(review, asked)) else ""}/>
    }
  </ul>
  if reviews.size > @limit {
    <button on.click={@limit = reviews.size}>"Show all {reviews.size}"</button>
  }
}

// Says why a review does or doesn't speak for a trip.
fn remark(review: Review, trip: Trip) -> Text {
  if review.set_aside is not none { return "A review that's set aside speaks for no trip." }
  visit = review.visit
  if not visit.speaks_for(trip) { return why_not(visit, trip) }
  tanker = if visit.length > trip.length {
    "a longer tanker"
  } else if visit.length < trip.length {
    "a shorter tanker"
  } else {
    "the same length"
  }

  light = if visit.light == trip.light {
    "the same light"
  } else if visit.light is :dark {
    "worse light"
  } else {
    "better light"
  }

  "Counts: it was {visit.rating.name} with {tanker}, in {light}."
}

fn why_not(visit: Visit, trip: Trip) -> Text {
  match visit.rating {
    :easy if visit.length < trip.length => "An easy visit doesn't vouch for a longer tanker."
    :easy => "A daylight success doesn't vouch for the dark."
    :difficult if visit.length > trip.length => "A shorter tanker may not have the same trouble."
    :difficult => "Trouble in the dark says nothing about daylight."
  }
}
