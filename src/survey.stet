// What the reviews say about the yards on some runs. Each yard's are read once, however many drops
// go there.
import time
import server/backend { User }
import ../share/fit { Length, Verdict, Visit }
import ../share/limits { Outlook }
import ../share/plan { Drop, Plan }
import ./access { is_let_in }
import ./answer_spec { are_earlier_listings, saved_review, saved_verdict }
import ./answers
import ./fingerprint { Fingerprint, fingerprint }
import ./run_spec { has_reviewed }
import ./state { State }

pub data Difficulty { visit: Visit, fingerprint: Fingerprint }

// `listed_as` has the other ways that the yard was listed when its reviews were written, and
// `own_days` has the dates of the user's own.
pub data Findings {
  name: Text,
  listed_as: List<Text>,
  outlook: Outlook,
  difficulties: List<Difficulty>,
  own_days: List<time.Date>,
}

pub type Survey { yards: Map<Text, Findings> }

spec fn Findings.are_true(self, db: State, user: User, yard_id: Str) -> Bool {
  db.yards.row(yard_id) is some(yard)
    and yard.name == @name
    and are_earlier_listings(db, yard_id, yard, @listed_as)
    and (every trip: fit.Trip { @outlook.verdict(trip) == saved_verdict(db, yard_id, trip) })
    and (every id: Text {
      if saved_review(db, yard_id, id) is some(saved) and saved.visit.rating is :difficult {
        @difficulties.has(Difficulty {
          visit: saved.visit,
          fingerprint: fingerprint(id, saved.visit),
        })
      }
    })
    and (every found in @difficulties {
      found.visit.rating is :difficult and any id: Text {
        saved_review(db, yard_id, id)?.visit == found.visit
          and found.fingerprint == fingerprint(id, found.visit)
      }
    })
    and (every day: time.Date { @own_days.has(day) == has_reviewed(db, user, yard_id, day) })
}

// Whether this has the truth about every yard on the plan.
pub spec fn Survey.covers(self, db: State, user: User, plan: Plan) -> Bool {
  every drop in plan.drops {
    @yards.get(drop.yard_id) is some(found) and found.are_true(db, user, drop.yard_id)
  }
}

pub fn Survey.new(db: State, user: User, plans: [Plan]) -> Survey {
  claim if is_let_in(user) and (every plan in plans { db.lists_yards_of(plan) }) { succeeds }
  claim if succeeds {
    every plan in plans { result.covers(db, user, plan) }
  }

  var yards = Map<Text, Findings>()
  for drop in plans.flat_map(plan => plan.drops) {
    if not yards.has(drop.yard_id) { yards[drop.yard_id] = findings(db, user, drop.yard_id) }
  }

  Survey { yards }
}

fn findings(db: State, user: User, yard_id: Str) -> Findings {
  claim succeeds == (is_let_in(user) and db.yards.row(yard_id) is not none)
  claim if succeeds { result.are_true(db, user, yard_id) }

  yard = access.yard(db, user, yard_id, :look)
  stored = access.reviews_of(db, user, yard_id)
  saved = stored.map(((_, row)) => access.read_review(user, row))
  own = stored.filter(((_, row)) => row.owner == user.id)
  Findings {
    name: yard.name,
    listed_as: answers.earlier_listings(saved, yard),
    outlook: limits.outlook(state.counted(saved)),
    difficulties: stored.filter_map(
      ((id, row)) => difficulty(id, access.read_review(user, row).visit)
    ),
    own_days: own.map(((_, row)) => access.read_review(user, row).visit.day),
  }
}

fn difficulty(review_id: Str, visit: Visit) -> Difficulty? {
  if visit.rating is :easy { return none }
  Difficulty { visit, fingerprint: fingerprint(review_id, visit) }
}

pub fn Survey.at(self, drop: Drop) -> read Findings {
  @yards.get(drop.yard_id) else panic("its run was surveyed")
}

pub fn Survey.verdict(self, drop: Drop, length: Length) -> Verdict {
  @at(drop).outlook.verdict(drop.trip(length))
}

pub fn Survey.warnings(self, drop: Drop, length: Length) -> List<Fingerprint> {
  @at(drop).difficulties
    .filter_map(it => if it.visit.speaks_for(drop.trip(length)) { it.fingerprint } else { none })
}

pub fn Survey.has_other_warning(self, drop: Drop, length: Length, known: Set<Fingerprint>) -> Bool {
  trip = drop.trip(length)
  @at(drop).difficulties.any(it => it.visit.speaks_for(trip) and not known.has(it.fingerprint))
}
