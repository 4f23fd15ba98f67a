// Answers to "will my tanker fit?". share/fit.stet has the rule, and this gives it the reviews.
import server/backend { User }
import ../share/fit { Length, Light, Trip, Verdict }
import ../share/limits { Outlook }
import ./access
import ./reviews { Review }
import ./state { State }

// `trip` is the question, so that a slow reply can't be taken for the answer to a later one.
pub data Answer { trip: Trip, verdict: Verdict, behind: List<Review> }

// There's no answer until a length is given. `others` has the reviews that aren't behind it.
pub data YardReport { answer: Answer?, others: List<Review>, outlook: Outlook }

export query at_yard(user: User, db: State, id: Text, length: Length?, light: Light) -> YardReport {
  stored = access.reviews_of(db, user, id).reversed()
  var all = stored.map(((review_id, row)) => reviews.shown(db, user, review_id, row))
  all.sort_by(review => -review.visit.day.day_number())

  outlook = limits.outlook(all.map(review => review.visit))
  meters = length else return YardReport { answer: none, others: all, outlook }
  trip = Trip { length: meters, light }
  YardReport {
    answer: answer(all, trip),
    others: all.filter(review => not review.visit.speaks_for(trip)),
    outlook,
  }
}

fn answer(all: [Review], trip: Trip) -> Answer {
  claim result.trip == trip
  claim result.behind == all.filter(review => review.visit.speaks_for(trip))

  // The reviews that are shown always explain the verdict.
  claim (result.verdict is :easy | :disputed)
    == (any review in result.behind { review.visit.rating is :easy })
  claim (result.verdict is :difficult | :disputed)
    == (any review in result.behind { review.visit.rating is :difficult })

  Answer {
    trip,
    verdict: fit.verdict(all.map(review => review.visit), trip),
    behind: all.filter(review => review.visit.speaks_for(trip)),
  }
}

// A yard's line in the list. The page reads the verdict for any trip from its outlook, which is
// proved to agree with the reviews.
pub data Summary { key id: Text, name: Text, address: Text, review_count: Int, outlook: Outlook }

export query everywhere(user: User, db: State) -> List<Summary> {
  access.yards(db, user).map(((id, yard)) => {
    visits = access.reviews_of(db, user, id).map(((_, row)) => access.read_review(user, row).visit)
    Summary {
      id,
      name: yard.name,
      address: yard.address,
      review_count: visits.size,
      outlook: limits.outlook(visits),
    }
  })
}
