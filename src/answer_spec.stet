// What an answer has to be, in terms of the rows that are saved. answers.stet is proved against
// this, so no review can go missing between the store and the reply. None of it runs.
import ../share/fit { Rating, Trip, Verdict, Visit }
import ./access
import ./reviews { Review }
import ./state { State }

// The visit that's saved under this id, if it was to this yard.
pub spec fn saved_visit(db: State, yard_id: Str, id: Text) -> Visit? {
  review = try access.contents(try db.reviews.row(id))
  if review.yard_id == yard_id { review.visit } else { none }
}

// How many reviews of this yard are saved.
pub spec fn saved_count(db: State, yard_id: Str) -> Int {
  db.reviews.contents().filter((_, row) => access.contents(row)?.yard_id == yard_id).size()
}

spec fn is_reported(db: State, yard_id: Str, trip: Trip, rating: Rating) -> Bool {
  any id: Text {
    saved_visit(db, yard_id, id) is some(visit)
      and visit.rating == rating
      and visit.speaks_for(trip)
  }
}

pub spec fn saved_verdict(db: State, yard_id: Str, trip: Trip) -> Verdict {
  fit.weigh(is_reported(db, yard_id, trip, :easy), is_reported(db, yard_id, trip, :difficult))
}

// Whether these are all of the yard's saved reviews, and no others.
pub spec fn are_all_saved(db: State, yard_id: Str, listed: [Review]) -> Bool {
  (every review in listed { saved_visit(db, yard_id, review.id) == review.visit })
    and (every id: Text {
      if saved_visit(db, yard_id, id) is not none {
        any review in listed { review.id == id }
      }
    })
}

pub proof fn verdicts_are_saved(db: State, yard_id: Str, listed: [Review]) {
  require are_all_saved(db, yard_id, listed)
  claim every trip: Trip {
    fit.verdict(listed.map(review => review.visit), trip) == saved_verdict(db, yard_id, trip)
  }
}
