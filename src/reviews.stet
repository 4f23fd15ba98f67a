// Drivers' reviews.
import calls { CallError, Edit, Seen }
import server/backend { Request, Tx, User }
import server/members { Members }
import server/private_rows { Private }
import server/saved_state
import ../share/fit { Trip, Visit }
import ../share/listing { Listing }
import ./access { is_driver, is_let_in }
import ./account
import ./answer_spec { is_as_saved }
import ./daily_limits
import ./state { State, contents, database }

// What a driver decides on when they remove a review.
pub data Report { key id: Text, visit: Visit }

// `listed_as` is how the yard was listed when this was written, if that has changed since.
// `set_aside` is an admin's reason for not counting it. Only admins get `driver_email`.
pub data Review {
  key id: Text,
  visit: Visit,
  yard_id: Text,
  yard_name: Text,
  listed_as: Text?,
  driver: Text,
  driver_email: Text?,
  is_edited: Bool,
  set_aside: Text?,
  may_change: Bool,
  may_set_aside: Bool,
}

pub fn Review.speaks_for(self, trip: Trip) -> Bool {
  @set_aside is none and @visit.speaks_for(trip)
}

pub fn counted(all: [Review]) -> List<Visit> {
  all.filter_map(review => fit.counted(review.visit, review.set_aside))
}

pub fn shown(
  db: State,
  accounts: Members,
  user: User,
  id: Str,
  stored: Private<state.Review>,
) -> Review {
  claim if succeeds { result.id == id and contents(stored)?.visit == result.visit }

  claim if succeeds and db.reviews.row(id) == stored { is_as_saved(db, accounts, user, result) }

  saved = access.read_review(user, stored)
  yard = access.yard(db, user, saved.yard_id, :look)
  Review {
    id,
    visit: saved.visit,
    yard_id: saved.yard_id,
    yard_name: yard.name,
    listed_as: earlier_listing(saved, yard),
    driver: account.name_of(db, stored.owner),
    driver_email: access.driver_email(accounts, user, stored),
    is_edited: saved.is_edited,
    set_aside: saved.set_aside,
    may_change: access.may_change(user, stored),
    may_set_aside: access.may_set_aside(user, saved),
  }
}

// Filling in an address that was blank doesn't count as a change.
pub fn earlier_listing(review: state.Review, yard: state.Yard) -> Text? {
  claim answer_spec.tells_of_relisting(result, review, yard)

  if not review.yard_address.is_blank() and review.yard_address != yard.address {
    "{review.yard_name}, {review.yard_address}"
  } else if review.yard_name != yard.name {
    "{review.yard_name}"
  } else {
    none
  }
}

// `next` is what to pass as `before` for the following page, if there is one.
pub data ReviewPage { reviews: List<Review>, next: Text? }

const page_size = 20

// Whether each review on the page is as it's saved, and is the user's own if they asked for those.
spec fn is_true_page(
  db: State,
  accounts: Members,
  user: User,
  only_own: Bool,
  page: ReviewPage,
) -> Bool {
  every review in page.reviews {
    is_as_saved(db, accounts, user, review)
      and (not only_own or db.reviews.row(review.id)?.owner == user.id)
  }
}

// A query that takes the State can't read the accounts, which have the drivers' addresses. So these
// claims get both from the call that it makes.
export query newest(request: Request, user: User, only_own: Bool, before: Text?) -> ReviewPage {
  claim before newest_page(caller, db, accounts, is_own, cursor) {
    state.was_just_read(db, accounts) and (caller, is_own, cursor) == (user, only_own, before)
  }

  claim if succeeds {
    is_let_in(user) and any newest_page(_, db, accounts) returned page {
      result == page and is_true_page(db, accounts, user, only_own, result)
    }
  }

  // It can also fail because the store is too busy to be read, which isn't a refusal.
  claim fails == (saved_state.Database.read failed)
  claim if fails CallError(refusal) {
    any newest_page(_, db) failed CallError(given) {
      refusal == given and not (is_let_in(user) and db.has_every_reviewed_yard())
    }
  }

  accounts = database.members()
  database.read(request, db => newest_page(user, db, accounts, only_own, before))
}

pub fn newest_page(
  user: User,
  db: State,
  accounts: Members,
  only_own: Bool,
  before: Text?,
) -> ReviewPage {
  claim if db.has_every_reviewed_yard() { succeeds == is_let_in(user) }
  claim if succeeds { is_true_page(db, accounts, user, only_own, result) }

  page = access.newest_reviews(db, user, only_own, before else "", page_size)
  ReviewPage {
    reviews: page.items.map(((id, stored)) => shown(db, accounts, user, id, stored)),
    next: page.next,
  }
}

// The review that's saved under this id, if this user wrote it.
spec fn own_review(db: State, user: User, id: Text) -> state.Review? {
  row = try db.reviews.row(id)
  if row.owner == user.id { contents(row) } else { none }
}

// Whether all that's saved is as it was, apart from the review with this id.
pub spec fn is_only_change(db: State, was: State, id: Text) -> Bool {
  identical(db, State { ..was, reviews: db.reviews }) and every other: Text {
    other == id or db.reviews.row(other) == was.reviews.row(other)
  }
}

spec fn is_possible_day(visit: Visit, now: Moment) -> Bool {
  visit.day.year >= 2000 and visit.day <= state.latest_date(now)
}

// Returns the yard's id, for the page to go there.
export mutation add(
  user: User,
  edit db: State,
  edit tx: Tx,
  visit: Visit,
  chosen: Listing,
) -> Text {
  spec is_as_chosen = old db.yards.row(chosen.id) is some(place)
    and place.name == chosen.name
    and place.address == chosen.address
  spec has_room = daily_limits.so_far(old db.reviews_added, user.id, old tx.now) < 100
  claim succeeds
    == (is_driver(user) and is_as_chosen and is_possible_day(visit, old tx.now) and has_room)

  // A review is never saved as being about anywhere but the place that its driver chose.
  claim if succeeds {
    result == chosen.id and any id: Text {
      old db.reviews.row(id) is none
        and own_review(db, user, id) is some(written)
        and written.yard_id == chosen.id
        and written.yard_name == chosen.name
        and written.yard_address == chosen.address
        and written.visit == visit
        and not written.is_edited
        and written.set_aside is none
        and is_only_change(db, State { ..old db, reviews_added: db.reviews_added }, id)
    }
  }

  yard = access.yard(db, user, chosen.id, :review)
  check_is_as_chosen(yard, chosen)
  check_day(visit, tx.now)
  daily_limits.count(edit db.reviews_added, :reviews, 1, user.id, tx.now)
  review = state.Review {
    yard_id: chosen.id,
    yard_name: yard.name,
    yard_address: yard.address,
    visit,
  }

  db.reviews.insert(tx.new_id(), Private(user.id, review))
  chosen.id
}

export mutation update(
  user: User,
  edit db: State,
  edit tx: Tx,
  id: Text,
  change: Edit<Visit>,
) -> Visit {
  spec before = own_review(old db, user, id)
  claim succeeds
    == (is_driver(user)
      and before is some(was)
      and change.over(was.visit) returns typed
      and is_possible_day(typed, old tx.now))
  claim if succeeds and before is some(was) {
    is_edited = was.is_edited or result != was.visit
    is_only_reworded = result == Visit { ..was.visit, day: result.day, note: result.note }
    set_aside = if is_only_reworded { was.set_aside } else { none }
    result == change.over(was.visit)
      and own_review(db, user, id) == state.Review { ..was, visit: result, is_edited, set_aside }
      and is_only_change(db, old db, id)
  }

  saved = access.review_to_change(db, user, id)
  visit = change.over(saved.visit)
  check_day(visit, tx.now)
  if visit != saved.visit {
    set_aside = if visit.finds_the_same(saved.visit) { saved.set_aside } else { none }
    db.reviews.put(id, Private(user.id, state.Review {
      ..saved,
      visit,
      is_edited: true,
      set_aside,
    }))
  }

  visit
}

export mutation remove(user: User, edit db: State, seen: Seen<Report>) {
  claim succeeds
    == (is_driver(user) and own_review(old db, user, seen.value.id)?.visit == seen.value.visit)
  claim if succeeds {
    db.reviews.row(seen.value.id) is none and is_only_change(db, old db, seen.value.id)
  }

  id = seen.value.id
  saved = access.review_to_change(db, user, id)
  seen.check_unchanged(Report { id, visit: saved.visit })
  db.reviews.remove(id)
}

// A dispatcher may have edited the yard while the driver filled in the form.
fn check_is_as_chosen(yard: state.Yard, chosen: Listing) {
  current = Listing { id: chosen.id, name: yard.name, address: yard.address }
  if current != chosen {
    fail calls.invalid(
      "That yard is now listed as {current.label()}. If it's where you went, choose it again.",
      field: "yard",
    )
  }
}

fn check_day(visit: Visit, now: Moment) {
  if visit.day < fit.earliest_day {
    fail calls.invalid("Check the year. It can't be before {fit.earliest_day.year}.", field: "day")
  }

  if visit.day > state.latest_date(now) {
    fail calls.invalid(
      "Review a visit once you've made it. That date is still to come.",
      field: "day",
    )
  }
}
