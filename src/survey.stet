// What the reviews say about the yards on some runs. Each yard's are read once, however many drops
// go there.
import server/backend { User }
import ../share/fit { Length, Trip, Verdict, Visit }
import ../share/limits { Outlook }
import ../share/plan { Drop, Plan }
import ./access { is_let_in }
import ./answer_spec { are_earlier_listings, saved_review, saved_verdict }
import ./digest { Digest }
import ./fingerprint { Fingerprint, fingerprint }
import ./run_spec { are_just_warnings, drop_verdict, warning }
import ./state { Review, State }

pub data Difficulty { visit: Visit, fingerprint: Fingerprint }

// `listed_as` has the other ways that the yard was listed when its reviews were written.
pub data Findings {
  name: Text,
  listed_as: List<Text>,
  outlook: Outlook,
  difficulties: List<Difficulty>,
}

pub type Survey { yards: Map<Text, Findings> }

// Whether these are the yard's difficult reviews, and no others.
spec fn are_all_difficulties(db: State, yard_id: Str, listed: [Difficulty]) -> Bool {
  (every id: Text {
    if saved_review(db, yard_id, id) is some(saved) and saved.visit.rating is :difficult {
      fingerprint(id, saved.visit) is some(made)
        and listed.has(Difficulty { visit: saved.visit, fingerprint: made })
    }
  })
    and (every found in listed {
      found.visit.rating is :difficult and any id: Text {
        saved_review(db, yard_id, id)?.visit == found.visit
          and fingerprint(id, found.visit) == found.fingerprint
      }
    })
}

spec fn Findings.are_true(self, db: State, yard_id: Str) -> Bool {
  db.yards.row(yard_id) is some(yard)
    and yard.name == @name
    and are_earlier_listings(db, yard_id, yard, @listed_as)
    and (every trip: Trip { @outlook.verdict(trip) == saved_verdict(db, yard_id, trip) })
    and are_all_difficulties(db, yard_id, @difficulties)
}

// Whether this has the truth about the yard.
pub spec fn Survey.knows(self, db: State, yard_id: Str) -> Bool {
  @yards.get(yard_id) is some(found) and found.are_true(db, yard_id)
}

pub spec fn Survey.covers(self, db: State, plan: Plan) -> Bool {
  every drop in plan.drops { @knows(db, drop.yard_id) }
}

pub fn Survey.new(db: State, user: User, plans: [Plan]) -> Survey {
  claim if is_let_in(user) and (every plan in plans { db.lists_yards_of(plan) }) { succeeds }
  claim if succeeds {
    every plan in plans { result.covers(db, plan) }
  }

  drops = plans.flat_map(plan => plan.drops)
  var yards = Map<Text, Findings>()
  for done, drop in drops {
    invariant every id, found in yards { found.are_true(db, id) }
    invariant every earlier in drops[..done] { yards.has(earlier.yard_id) }

    if not yards.has(drop.yard_id) { yards[drop.yard_id] = findings(db, user, drop.yard_id) }
  }

  Survey { yards }
}

fn findings(db: State, user: User, yard_id: Str) -> Findings {
  claim succeeds == (is_let_in(user) and db.yards.row(yard_id) is not none)
  claim if succeeds { result.are_true(db, yard_id) }

  yard = access.yard(db, user, yard_id, :look)
  Digest { saved, listed_as, outlook } = take Digest(db, user, yard_id, yard)
  Findings { name: yard.name, listed_as, outlook, difficulties: difficulties(saved) }
}

fn difficulties(saved: [(Text, Review)]) -> List<Difficulty> {
  saved.filter_map(((id, review)) => {
    Difficulty { visit: review.visit, fingerprint: try fingerprint(id, review.visit) }
  })
}

pub fn Survey.at(self, drop: Drop) -> read Findings {
  @yards.get(drop.yard_id) else panic("its run was surveyed")
}

pub fn Survey.verdict(self, drop: Drop, length: Length) -> Verdict {
  claim every db: State {
    if @knows(db, drop.yard_id) { result == drop_verdict(db, drop, length) }
  }

  @at(drop).outlook.verdict(drop.trip(length))
}

// Those of all the plan's drops.
pub fn Survey.warnings(self, plan: Plan) -> Set<Fingerprint> {
  claim every db: State {
    if @covers(db, plan) { are_just_warnings(db, plan, result) }
  }

  Set.of(plan.drops.flat_map(drop => @warnings_at(drop, plan.length)))
}

fn Survey.warnings_at(self, drop: Drop, length: Length) -> List<Fingerprint> {
  claim every db: State {
    if @knows(db, drop.yard_id) {
      every listed: Text {
        result.has(listed) == (any id: Text { warning(db, drop, length, id) == listed })
      }
    }
  }

  @at(drop).difficulties
    .filter_map(it => if it.visit.speaks_for(drop.trip(length)) { it.fingerprint } else { none })
}

pub fn Survey.has_other_warning(self, drop: Drop, length: Length, known: Set<Fingerprint>) -> Bool {
  claim every db: State {
    if @knows(db, drop.yard_id) {
      result == (any id: Text {
        warning(db, drop, length, id) is some(present) and not known.has(present)
      })
    }
  }

  trip = drop.trip(length)
  @at(drop).difficulties.any(it => it.visit.speaks_for(trip) and not known.has(it.fingerprint))
}
