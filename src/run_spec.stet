// What a run's answer has to be, in terms of the rows that are saved. run_answers.stet is proved
// against this, so keep the two apart. None of it runs.
import time
import server/backend { User }
import server/members { Members }
import ../share/fit { Length, Trip, Verdict }
import ../share/plan { Drop, Plan, is_worse }
import ./access { is_driver }
import ./answer_spec { applies, are_earlier_listings, lists_just, saved_review, saved_verdict }
import ./approvals { Briefing, Grounds, Warnings }
import ./fingerprint { Fingerprint, fingerprint }
import ./run_answers { DropAnswer, Line, Status }
import ./state { Approval, Run, State }
import ./reviews

pub spec fn drop_verdict(db: State, drop: Drop, length: Length) -> Verdict {
  saved_verdict(db, drop.yard_id, Trip { length, light: drop.light })
}

pub spec fn is_easy_throughout(db: State, plan: Plan, length: Length) -> Bool {
  every drop in plan.drops { drop_verdict(db, drop, length) is :easy }
}

spec fn has_drop(db: State, plan: Plan, verdict: Verdict) -> Bool {
  any drop in plan.drops { drop_verdict(db, drop, plan.length) == verdict }
}

pub spec fn run_verdict(db: State, plan: Plan) -> Verdict {
  if has_drop(db, plan, :difficult) { return :difficult }
  if has_drop(db, plan, :disputed) { return :disputed }
  if has_drop(db, plan, :unknown) { :unknown } else { :easy }
}

pub spec fn has_reviewed(db: State, user: User, yard_id: Str, day: time.Date) -> Bool {
  any id: Text {
    db.reviews.row(id)?.owner == user.id and saved_review(db, yard_id, id)?.visit.day == day
  }
}

spec fn warns(review: state.Review, drop: Drop, length: Length) -> Bool {
  review.visit.rating is :difficult and applies(review, Trip { length, light: drop.light })
}

// The fingerprint of the review with this id, if it's one of this drop's warnings.
pub spec fn warning(db: State, drop: Drop, length: Length, id: Text) -> Fingerprint? {
  review = try saved_review(db, drop.yard_id, id)
  if warns(review, drop, length) { fingerprint(id, review.visit) } else { none }
}

pub spec fn needs_check(db: State, plan: Plan, approval: Approval, position: Int) -> Bool {
  drop = plan.drops[position]
  is_worse(drop_verdict(db, drop, plan.length), approval.verdicts[position]) or any id: Text {
    warning(db, drop, plan.length, id) is some(present) and not approval.warnings.has(present)
  }
}

// Whether these are just the drops that need checking, among the first `count`.
pub spec fn names_just(
  db: State,
  plan: Plan,
  approval: Approval,
  count: Int,
  named: [run_answers.DropName],
) -> Bool {
  (every name in named {
    1 <= name.number <= count
      and needs_check(db, plan, approval, name.number - 1)
      and db.yards.row(plan.drops[name.number - 1].yard_id)?.name == name.yard_name
  })
    and (every position in 0..count {
      if needs_check(db, plan, approval, position) {
        any name in named { name.number == position + 1 }
      }
    })
}

pub spec fn is_true_status(db: State, saved: Run, status: Status) -> Bool {
  opaque

  approval = saved.approval else return status is :not_approved
  count = saved.plan.drops.size
  if any position in 0..count { needs_check(db, saved.plan, approval, position) } {
    status is :check_again(named) and names_just(db, saved.plan, approval, count, named)
  } else {
    status is :approved(by, reason)
      and by == (db.names.row(approval.by) else "")
      and reason == approval.reason
  }
}

pub spec fn is_true_line(db: State, saved: Run, line: Line) -> Bool {
  opaque

  plan = saved.plan
  line.name == plan.name
    and line.day == plan.day
    and line.length == plan.length
    and line.driver_id == plan.driver_id
    and line.driver == (if plan.driver_id is some(id) { db.names.row(id) else "" } else { "" })
    and line.verdict == run_verdict(db, plan)
    and is_true_status(db, saved, line.status)
}

pub proof fn approved_knows_each_warning(db: State, saved: Run, line: Line) {
  require is_true_line(db, saved, line)
  claim if line.status is :approved(_, _) {
    saved.approval is some(approval) and every drop in saved.plan.drops {
      every id: Text {
        if warning(db, drop, saved.plan.length, id) is some(present) {
          approval.warnings.has(present)
        }
      }
    }
  }

  prove is_true_status(db, saved, line.status)
}

pub spec fn is_true_drop(db: State, user: User, plan: Plan, drop: Drop, shown: DropAnswer) -> Bool {
  by_day = drop_verdict(db, Drop { ..drop, light: :daylight }, plan.length)
  is_theirs = is_driver(user) and plan.driver_id == user.id
  shown.yard_id == drop.yard_id
    and shown.light == drop.light
    and db.yards.row(drop.yard_id) is some(yard)
    and yard.name == shown.yard_name
    and are_earlier_listings(db, drop.yard_id, yard, shown.listed_as)
    and shown.verdict == drop_verdict(db, drop, plan.length)
    and shown.needs_daylight
      == (drop.light is :dark and shown.verdict is not :easy and by_day is :easy)
    and shown.is_reviewed == (is_theirs and has_reviewed(db, user, drop.yard_id, plan.day))
}

pub spec fn are_true_drops(db: State, user: User, plan: Plan, shown: [DropAnswer]) -> Bool {
  shown.size == plan.drops.size
    and every i in 0..shown.size { is_true_drop(db, user, plan, plan.drops[i], shown[i]) }
}

pub spec fn are_just_warnings(db: State, plan: Plan, listed: Set<Fingerprint>) -> Bool {
  (every drop in plan.drops {
    every id: Text {
      if warning(db, drop, plan.length, id) is some(present) { listed.has(present) }
    }
  })
    and (every kept: Text {
      if listed.has(kept) {
        any drop in plan.drops {
          any id: Text { warning(db, drop, plan.length, id) == kept }
        }
      }
    })
}

// Whether these are the run, its drops' answers and its warnings as they are now.
pub spec fn are_present_grounds(db: State, grounds: Grounds) -> Bool {
  opaque

  saved = db.run(grounds.id) else return false
  Plan { length, drops, .. } = saved.plan
  grounds.plan == saved.plan
    and grounds.approval_id == saved.approval?.id
    and grounds.verdicts == drops.map(drop => drop_verdict(db, drop, length))
    and are_just_warnings(db, saved.plan, grounds.warnings)
}

pub spec fn lists_warnings(
  db: State,
  accounts: Members,
  user: User,
  drop: Drop,
  length: Length,
  listed: [reviews.Review],
) -> Bool {
  lists_just(db, accounts, user, drop.yard_id, listed, review => warns(review, drop, length))
}

// Whether the warnings that are marked as new are just those that have the run checked again.
pub spec fn marks_just_new(db: State, saved: Run, group: Warnings) -> Bool {
  opaque

  every id: Text {
    group.new_ids.has(id)
      == (saved.approval is some(approval)
        and warning(db, group.drop, saved.plan.length, id) is some(present)
        and not approval.warnings.has(present))
  }
}

pub spec fn lists_all_warnings(
  db: State,
  accounts: Members,
  user: User,
  saved: Run,
  sent: [Warnings],
) -> Bool {
  opaque

  plan = saved.plan
  (every drop in plan.drops {
    any group in sent { group.drop == drop }
  })
    and (every group in sent {
      lists_warnings(db, accounts, user, group.drop, plan.length, group.reviews)
        and marks_just_new(db, saved, group)
    })
}

// Whether an approver is sent each drop's answer and all its warnings, and will decide on just
// those.
pub spec fn is_true_briefing(
  db: State,
  accounts: Members,
  user: User,
  id: Str,
  briefing: Briefing,
) -> Bool {
  opaque

  saved = db.run(id) else return false
  plan = saved.plan
  briefing.grounds.id == id
    and are_present_grounds(db, briefing.grounds)
    and briefing.report.plan == plan
    and is_true_line(db, saved, briefing.report.line)
    and are_true_drops(db, user, plan, briefing.report.drops)
    and lists_all_warnings(db, accounts, user, saved, briefing.warnings)
}
