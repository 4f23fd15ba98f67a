// Answers to "will my tanker fit?". share/fit.stet has the rule, and this gives it the reviews.
import calls { CallError }
import server/backend { Request, User }
import server/members { Members }
import server/saved_state
import ../share/fit { Length, Light, Trip, Verdict }
import ../share/limits { Outlook }
import ./access { is_let_in }
import ./answer_spec {
  are_all_saved, are_earlier_listings, is_true_report, lists_just, saved_count, saved_verdict,
}
import ./digest { Digest }
import ./reviews { Review }
import ./state { State, database }

// `trip` is the question, so that a slow reply can't be taken for the answer to a later one.
pub data Answer { trip: Trip, verdict: Verdict, behind: List<Review> }

// There's no answer until a length is given. `others` has the reviews that aren't behind it.
pub data YardReport { answer: Answer?, others: List<Review>, outlook: Outlook }

// A query that takes the State can't read the accounts, which have the drivers' addresses. So these
// claims get both from the call that it makes.
export query at_yard(
  request: Request,
  user: User,
  id: Text,
  length: Length?,
  light: Light,
) -> YardReport {
  claim before yard_report(caller, db, accounts, yard_id, meters, lit) {
    state.was_just_read(db, accounts)
      and (caller, yard_id, meters, lit) == (user, id, length, light)
  }

  claim if succeeds {
    any yard_report(_, db, accounts) returned _ {
      is_let_in(user)
        and db.yards.row(id) is not none
        and is_true_report(db, accounts, user, id, length, light, result)
    }
  }

  // It can also fail because the store is too busy to be read, which isn't a refusal.
  claim fails == (saved_state.Database.read failed)
  claim if fails CallError(refusal) {
    any yard_report(_, db) failed CallError(given) {
      refusal == given and not (is_let_in(user) and db.yards.row(id) is not none)
    }
  }

  accounts = database.members()
  database.read(request, db => yard_report(user, db, accounts, id, length, light))
}

pub fn yard_report(
  user: User,
  db: State,
  accounts: Members,
  id: Text,
  length: Length?,
  light: Light,
) -> YardReport {
  claim succeeds == (is_let_in(user) and db.yards.row(id) is not none)
  claim if succeeds {
    is_true_report(db, accounts, user, id, length, light, result)
  }

  all = latest_visits_first(db, accounts, user, id)
  proof answer_spec.verdicts_are_saved(db, id, all)
  outlook = limits.outlook(reviews.counted(all))
  meters = length else return YardReport { answer: none, others: all, outlook }
  trip = Trip { length: meters, light }
  proof answer_spec.splits_by_trip(db, accounts, user, id, all, trip)
  YardReport {
    answer: answer(all, trip),
    others: all.filter(review => not review.speaks_for(trip)),
    outlook,
  }
}

fn latest_visits_first(db: State, accounts: Members, user: User, yard_id: Str) -> List<Review> {
  claim succeeds == (is_let_in(user) and db.yards.row(yard_id) is not none)
  claim if succeeds { are_all_saved(db, yard_id, result) }
  claim if succeeds { lists_just(db, accounts, user, yard_id, result, _ => true) }

  stored = access.reviews_of(db, user, yard_id).reversed()
  all = stored.map(((id, row)) => reviews.shown(db, accounts, user, id, row))
  all.sorted_by(review => -review.visit.day.day_number())
}

fn answer(all: [Review], trip: Trip) -> Answer {
  claim result.trip == trip and result.verdict == fit.verdict(reviews.counted(all), trip)
  claim result.behind == all.filter(review => review.speaks_for(trip))

  // The reviews that are shown always explain the verdict.
  claim (result.verdict is :easy | :disputed)
    == (any review in result.behind { review.visit.rating is :easy })
  claim (result.verdict is :difficult | :disputed)
    == (any review in result.behind { review.visit.rating is :difficult })

  Answer {
    trip,
    verdict: fit.verdict(reviews.counted(all), trip),
    behind: all.filter(review => review.speaks_for(trip)),
  }
}

// A yard's line in the list. The page reads the verdict for any trip from its outlook, which is
// proved to agree with the reviews. `reviewed_as` has the other ways that the yard was listed when
// those were written.
pub data Summary {
  key id: Text,
  name: Text,
  address: Text,
  reviewed_as: List<Text>,
  review_count: Int,
  outlook: Outlook,
}

export query everywhere(user: User, db: State) -> List<Summary> {
  claim succeeds == is_let_in(user)

  // Each yard has one line, which has its own name, address and count of reviews.
  claim if succeeds { result.all_distinct(line => line.id) }
  claim if succeeds {
    every id: Text {
      if db.yards.row(id) is not none {
        any line in result { line.id == id }
      }
    }
  }

  claim if succeeds {
    every line in result {
      db.yards.row(line.id) is some(yard)
        and line.name == yard.name
        and line.address == yard.address
        and line.review_count == saved_count(db, line.id)
    }
  }

  claim if succeeds {
    every line in result {
      every trip: Trip {
        line.outlook.verdict(trip) == saved_verdict(db, line.id, trip)
      }
    }
  }

  // No answer rests on a review of another name or address without saying so.
  claim if succeeds {
    every line in result {
      db.yards.row(line.id) is some(yard)
        and are_earlier_listings(db, line.id, yard, line.reviewed_as)
    }
  }

  access.yards(db, user).map(((id, yard)) => summary(db, user, id, yard))
}

fn summary(db: State, user: User, id: Str, yard: state.Yard) -> Summary {
  claim succeeds == (is_let_in(user) and db.yards.row(id) is not none)
  claim if succeeds {
    result.id == id and result.review_count == saved_count(db, id)
  }

  claim if succeeds { result.name == yard.name and result.address == yard.address }
  claim if succeeds { are_earlier_listings(db, id, yard, result.reviewed_as) }
  claim if succeeds {
    every trip: Trip { result.outlook.verdict(trip) == saved_verdict(db, id, trip) }
  }

  Digest { saved, listed_as, outlook } = take Digest(db, user, id, yard)
  Summary {
    id,
    name: yard.name,
    address: yard.address,
    reviewed_as: listed_as,
    review_count: saved.size,
    outlook,
  }
}
