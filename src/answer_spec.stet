// What an answer has to be, in terms of the rows that are saved. answers.stet is proved against
// this, so no review can go missing between the store and the reply. None of it runs.
import server/backend { User }
import server/members { Members }
import ../share/fit { Length, Light, Rating, Trip, Verdict, Visit }
import ./answers { YardReport }
import ./reviews { Review }
import ./roles { Role }
import ./state { State, contents }

// The review that's saved under this id, if it's of this yard.
pub spec fn saved_review(db: State, yard_id: Str, id: Text) -> state.Review? {
  review = try contents(try db.reviews.row(id))
  if review.yard_id == yard_id { review } else { none }
}

pub spec fn saved_visit(db: State, yard_id: Str, id: Text) -> Visit? {
  saved_review(db, yard_id, id)?.visit
}

// How many reviews of this yard are saved.
pub spec fn saved_count(db: State, yard_id: Str) -> Int {
  db.reviews.contents().filter((_, row) => contents(row)?.yard_id == yard_id).size()
}

// Only an easy review can be left out, whatever else is saved with a difficult one.
pub spec fn applies(review: state.Review, trip: Trip) -> Bool {
  review.visit.speaks_for(trip) and (review.visit.rating is :difficult or review.set_aside is none)
}

spec fn is_reported(db: State, yard_id: Str, trip: Trip, rating: Rating) -> Bool {
  any id: Text {
    saved_review(db, yard_id, id) is some(review)
      and review.visit.rating == rating
      and applies(review, trip)
  }
}

pub spec fn saved_verdict(db: State, yard_id: Str, trip: Trip) -> Verdict {
  fit.weigh(is_reported(db, yard_id, trip, :easy), is_reported(db, yard_id, trip, :difficult))
}

// Whether all that this user is shown of a review is true to the saved rows.
pub spec fn is_as_saved(db: State, accounts: Members, user: User, shown: Review) -> Bool {
  row = db.reviews.row(shown.id) else return false
  saved = contents(row) else return false
  yard = db.yards.row(saved.yard_id) else return false
  is_admin = user.role == Role.admin.rank()
  shown.visit == saved.visit
    and shown.is_edited == saved.is_edited
    and shown.set_aside == saved.set_aside
    and shown.driver == (db.names.row(row.owner) else "")
    and shown.driver_email == (if is_admin { accounts.get(row.owner)?.name } else { none })
    and shown.may_change == (user.role == Role.driver.rank() and user.id == row.owner)
    and shown.may_set_aside == (is_admin and saved.visit.rating is :easy)
    and shown.yard_id == saved.yard_id
    and shown.yard_name == yard.name
    and tells_of_relisting(shown.listed_as, saved, yard)
}

// Whether a review gives the name or the address that its yard had, just if that has changed.
pub spec fn tells_of_relisting(listed_as: Text?, saved: state.Review, yard: state.Yard) -> Bool {
  has_moved = saved.yard_address != yard.address and not saved.yard_address.is_blank()
  words = listed_as else return not has_moved and saved.yard_name == yard.name
  if has_moved {
    words == "{saved.yard_name}, {saved.yard_address}"
  } else {
    words == saved.yard_name and saved.yard_name != yard.name
  }
}

// Whether these are all the earlier names and addresses that the yard's reviews give, and no
// others.
pub spec fn are_earlier_listings(
  db: State,
  yard_id: Str,
  yard: state.Yard,
  listings: [Text],
) -> Bool {
  (every id: Text {
    if saved_review(db, yard_id, id) is some(saved) and not tells_of_relisting(none, saved, yard) {
      any words in listings { tells_of_relisting(words, saved, yard) }
    }
  })
    and (every words in listings {
      any id: Text {
        saved_review(db, yard_id, id) is some(saved) and tells_of_relisting(words, saved, yard)
      }
    })
}

// Whether these are all of the yard's saved reviews, and no others.
pub spec fn are_all_saved(db: State, yard_id: Str, listed: [Review]) -> Bool {
  (every review in listed {
    saved_review(db, yard_id, review.id) is some(saved)
      and saved.visit == review.visit
      and saved.set_aside == review.set_aside
  })
    and (every id: Text {
      if saved_visit(db, yard_id, id) is not none {
        any review in listed { review.id == id }
      }
    })
}

pub proof fn verdicts_are_saved(db: State, yard_id: Str, listed: [Review]) {
  require are_all_saved(db, yard_id, listed)
  claim every trip: Trip {
    fit.verdict(reviews.counted(listed), trip) == saved_verdict(db, yard_id, trip)
  }
}

// Whether the list has this yard's saved reviews that `belongs` picks, each once and as it's saved,
// with the latest visits first.
pub spec fn lists_just(
  db: State,
  accounts: Members,
  user: User,
  yard_id: Str,
  listed: [Review],
  belongs: fn(state.Review) -> Bool,
) -> Bool {
  (every review in listed {
    review.yard_id == yard_id and is_as_saved(db, accounts, user, review)
  })
    and (every id: Text {
      (saved_review(db, yard_id, id) is some(saved) and belongs(saved))
        == (any review in listed { review.id == id })
    })
    and listed.all_distinct(review => review.id)
    and (every j in 0..listed.size {
      every i in 0..j {
        listed[i].visit.day.day_number() >= listed[j].visit.day.day_number()
      }
    })
}

// Whether this answers the trip that was asked about, and shows each of the yard's reviews once,
// either behind the answer or among the others.
pub spec fn is_true_report(
  db: State,
  accounts: Members,
  user: User,
  yard_id: Str,
  length: Length?,
  light: Light,
  report: YardReport,
) -> Bool {
  is_true_outlook = every trip: Trip {
    report.outlook.verdict(trip) == saved_verdict(db, yard_id, trip)
  }

  is_true_outlook
    and if length is some(meters) {
      asked = Trip { length: meters, light }
      report.answer is some(given)
        and given.trip == asked
        and given.verdict == saved_verdict(db, yard_id, asked)
        and lists_just(db, accounts, user, yard_id, given.behind, saved => applies(saved, asked))
        and lists_just(
          db,
          accounts,
          user,
          yard_id,
          report.others,
          saved => not applies(saved, asked),
        )
    } else {
      report.answer is none and lists_just(db, accounts, user, yard_id, report.others, _ => true)
    }
}

pub proof fn splits_by_trip(
  db: State,
  accounts: Members,
  user: User,
  yard_id: Str,
  all: [Review],
  trip: Trip,
) {
  require lists_just(db, accounts, user, yard_id, all, _ => true)

  spec behind = all.filter(review => review.speaks_for(trip))
  spec others = all.filter(review => not review.speaks_for(trip))
  claim lists_just(db, accounts, user, yard_id, behind, saved => applies(saved, trip))
  claim lists_just(db, accounts, user, yard_id, others, saved => not applies(saved, trip))

  prove every review in all {
    saved_review(db, yard_id, review.id) is some(saved)
      and applies(saved, trip) == review.speaks_for(trip)
  }
}
