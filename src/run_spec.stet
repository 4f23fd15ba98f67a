// What a run's answer has to be, in terms of the rows that are saved. run_answers.stet is proved
// against this, so keep the two apart. None of it runs.
import time
import server/backend { User }
import ../share/fit { Length, Trip, Verdict }
import ../share/plan { Drop, Plan }
import ./access { is_driver }
import ./answer_spec { saved_review, saved_verdict }
import ./run_answers { DropAnswer, Line }
import ./state { Run, State }

pub spec fn drop_verdict(db: State, drop: Drop, length: Length) -> Verdict {
  saved_verdict(db, drop.yard_id, Trip { length, light: drop.light })
}

pub spec fn is_easy_throughout(db: State, plan: Plan, length: Length) -> Bool {
  every drop in plan.drops { drop_verdict(db, drop, length) is :easy }
}

spec fn has_drop(db: State, plan: Plan, verdict: Verdict) -> Bool {
  any drop in plan.drops { drop_verdict(db, drop, plan.length) == verdict }
}

pub spec fn run_verdict(db: State, plan: Plan) -> Verdict {
  if has_drop(db, plan, :difficult) { return :difficult }
  if has_drop(db, plan, :disputed) { return :disputed }
  if has_drop(db, plan, :unknown) { :unknown } else { :easy }
}

pub spec fn has_reviewed(db: State, user: User, yard_id: Str, day: time.Date) -> Bool {
  any id: Text {
    db.reviews.row(id)?.owner == user.id and saved_review(db, yard_id, id)?.visit.day == day
  }
}

pub spec fn is_true_line(db: State, saved: Run, line: Line) -> Bool {
  plan = saved.plan
  line.name == plan.name
    and line.day == plan.day
    and line.length == plan.length
    and line.driver_id == plan.driver_id
    and line.driver == (if plan.driver_id is some(id) { db.names.row(id) else "" } else { "" })
    and line.verdict == run_verdict(db, plan)
}

pub spec fn is_true_drop(db: State, user: User, plan: Plan, drop: Drop, shown: DropAnswer) -> Bool {
  by_day = drop_verdict(db, Drop { ..drop, light: :daylight }, plan.length)
  is_theirs = is_driver(user) and plan.driver_id == user.id
  shown.yard_id == drop.yard_id
    and shown.light == drop.light
    and db.yards.row(drop.yard_id)?.name == shown.yard_name
    and shown.verdict == drop_verdict(db, drop, plan.length)
    and shown.needs_daylight
      == (drop.light is :dark and shown.verdict is not :easy and by_day is :easy)
    and shown.is_reviewed == (is_theirs and has_reviewed(db, user, drop.yard_id, plan.day))
}

pub spec fn are_true_drops(db: State, user: User, plan: Plan, shown: [DropAnswer]) -> Bool {
  shown.size == plan.drops.size
    and every i in 0..shown.size { is_true_drop(db, user, plan, plan.drops[i], shown[i]) }
}
