// An admin sets a mistaken easy review aside, or restores it.
import calls { Seen }
import server/backend { User }
import server/private_rows { Private }
import ../share/fit { Trip, Visit }
import ./access { is_admin }
import ./answer_spec { saved_verdict }
import ./reviews
import ./state { Reason, State, contents }

// What an admin decides on.
pub data Standing { key id: Text, visit: Visit, set_aside: Text? }

spec fn is_as_seen(db: State, seen: Standing) -> Bool {
  row = db.reviews.row(seen.id) else return false
  contents(row) is some(saved) and saved.visit == seen.visit and saved.set_aside == seen.set_aside
}

// Whether all that's saved is as it was, but that this review now has this reason, or none.
spec fn is_only_marked(db: State, was: State, id: Text, reason: Reason?) -> Bool {
  (some(old_row), some(row)) = (was.reviews.row(id), db.reviews.row(id)) else return false
  (some(earlier), some(review)) = (contents(old_row), contents(row)) else return false
  row.owner == old_row.owner
    and review.set_aside == reason
    and review.as_written() == earlier.as_written()
    and reviews.is_only_change(db, was, id)
}

export mutation set_aside(user: User, edit db: State, seen: Seen<Standing>, reason: Reason) {
  claim succeeds
    == (is_admin(user) and is_as_seen(old db, seen.value) and seen.value.visit.rating is :easy)
  claim if succeeds { is_only_marked(db, old db, seen.value.id, reason) }

  // The harm would be to make some trip look safer than it did, or to lose a warning.
  claim if succeeds {
    every yard_id: Text {
      every trip: Trip {
        (was, now) = (saved_verdict(old db, yard_id, trip), saved_verdict(db, yard_id, trip))
        (now is not :easy or was is :easy)
          and (now is :difficult | :disputed) == (was is :difficult | :disputed)
      }
    }
  }

  (driver_id, saved) = review_as_seen(db, user, seen)
  if saved.visit.rating is :difficult {
    fail calls.invalid("A difficult review can't be set aside.")
  }

  db.reviews.put(seen.value.id, Private(driver_id, state.Review { ..saved, set_aside: reason }))
}

export mutation restore(user: User, edit db: State, seen: Seen<Standing>) {
  claim succeeds == (is_admin(user) and is_as_seen(old db, seen.value))
  claim if succeeds { is_only_marked(db, old db, seen.value.id, none) }

  (driver_id, saved) = review_as_seen(db, user, seen)
  db.reviews.put(seen.value.id, Private(driver_id, saved.as_written()))
}

// Returns its driver's id too.
fn review_as_seen(db: State, user: User, seen: Seen<Standing>) -> (Text, state.Review) {
  id = seen.value.id
  stored = access.review(db, user, id, :set_aside)
  saved = access.read_review(user, stored)
  seen.check_unchanged(
    Standing { id, visit: saved.visit, set_aside: saved.set_aside },
    message: "This review has changed since you saw it. Close this, and read it again.",
  )
  (stored.owner, saved)
}
