// What a yard's saved reviews come to. The list of yards and the runs' answers both start here.
import server/backend { User }
import ../share/fit { Trip }
import ../share/limits { Outlook }
import ./access { is_let_in }
import ./answer_spec {
  are_earlier_listings, saved_count, saved_review, saved_verdict, tells_of_relisting,
}
import ./reviews { earlier_listing }
import ./state { Review, State, Yard }

// `saved` has each review with its id. `listed_as` has the other ways that the yard was listed when
// they were written.
pub data Digest { saved: List<(Text, Review)>, listed_as: List<Text>, outlook: Outlook }

pub fn Digest.new(db: State, user: User, yard_id: Str, yard: Yard) -> Digest {
  claim succeeds == (is_let_in(user) and db.yards.row(yard_id) is not none)
  claim if succeeds { are_just_saved(db, yard_id, result.saved) }
  claim if succeeds { are_earlier_listings(db, yard_id, yard, result.listed_as) }
  claim if succeeds {
    every trip: Trip {
      result.outlook.verdict(trip) == saved_verdict(db, yard_id, trip)
    }
  }

  saved = saved_reviews(db, user, yard_id)
  visits = saved.filter_map(((_, review)) => fit.counted(review.visit, review.set_aside))
  listed_as = earlier_listings(saved, yard)
  Digest { saved, listed_as, outlook: limits.outlook(visits) }
}

// Whether these are all of the yard's reviews, each once, and no others.
spec fn are_just_saved(db: State, yard_id: Str, listed: [(Text, Review)]) -> Bool {
  listed.size == saved_count(db, yard_id)
    and (every (id, review) in listed { saved_review(db, yard_id, id) == review })
    and every id: Text {
      if saved_review(db, yard_id, id) is some(review) { listed.has((id, review)) }
    }
}

fn saved_reviews(db: State, user: User, yard_id: Str) -> List<(Text, Review)> {
  claim succeeds == (is_let_in(user) and db.yards.row(yard_id) is not none)
  claim if succeeds { are_just_saved(db, yard_id, result) }

  access.reviews_of(db, user, yard_id).map(((id, row)) => (id, access.read_review(user, row)))
}

// Gives each once, however many reviews share it.
fn earlier_listings(saved: [(Text, Review)], yard: Yard) -> List<Text> {
  claim every (_, review) in saved {
    tells_of_relisting(none, review, yard)
      or any words in result { tells_of_relisting(words, review, yard) }
  }

  claim every words in result {
    any (_, review) in saved { tells_of_relisting(words, review, yard) }
  }

  var listings = saved.filter_map(((_, review)) => earlier_listing(review, yard)).sorted()
  listings.dedup()
  listings
}
