// Approving a run, and what its approver is shown first.
import calls { CallError, Seen }
import json { Json }
import server/backend { Request, Tx, User }
import server/members { Members }
import server/saved_state
import ../share/fit { Length, Verdict }
import ../share/plan { Drop, Plan, worst }
import ./access { is_office }
import ./answers
import ./fingerprint { Fingerprint, fingerprint }
import ./reviews { Review }
import ./run_answers { RunReport }
import ./run_spec { are_present_grounds, is_true_briefing }
import ./runs
import ./state { Approval, Reason, Run, State, database }
import ./survey { Survey }

// What an approver decides on. `verdicts` has each drop's, and `warnings` has those of them all.
pub data Grounds {
  key id: Text,
  plan: Plan,
  approval_id: Text?,
  verdicts: List<Verdict>,
  warnings: Set<Fingerprint>,
}

pub Grounds is Json

// `new_ids` has those of the reviews that weren't there, as they now read, at the run's approval.
pub data Warnings { drop: Drop, reviews: List<Review>, new_ids: Set<Text> }

// A drop that's repeated is only in `warnings` once.
pub data Briefing { report: RunReport, warnings: List<Warnings>, grounds: Grounds }

// A query that takes the State can't read the accounts, which have the drivers' addresses. So this
// claim gets both from the call that it makes.
export query briefing(request: Request, user: User, id: Text) -> Briefing {
  claim before brief(caller, db, accounts, run_id) {
    state.was_just_read(db, accounts) and (caller, run_id) == (user, id)
  }

  claim if succeeds {
    is_office(user)
      and any brief(_, db, accounts) returned _ { is_true_briefing(db, accounts, user, id, result) }
  }

  // It can also fail because the store is too busy to be read, which isn't a refusal.
  claim fails == (saved_state.Database.read failed)
  claim if fails CallError(refusal) { brief failed CallError(refusal) }

  accounts = database.members()
  database.read(request, db => brief(user, db, accounts, id))
}

pub fn brief(user: User, db: State, accounts: Members, id: Text) -> Briefing {
  claim if db.has_every_planned_yard() { succeeds == (is_office(user) and db.run(id) is not none) }
  claim if succeeds {
    is_office(user) and is_true_briefing(db, accounts, user, id, result)
  }

  saved = access.run(db, user, id, :plan_runs)
  report = run_answers.one(user, db, id)
  prove report.plan == saved.plan and run_spec.is_true_line(db, saved, report.line)
  prove run_spec.are_true_drops(db, user, saved.plan, report.drops)
  warnings = all_warnings(user, db, accounts, saved)
  present = grounds(user, db, id, saved)
  prove are_present_grounds(db, present)
  Briefing { report, warnings, grounds: present }
}

fn all_warnings(user: User, db: State, accounts: Members, saved: Run) -> List<Warnings> {
  claim if access.is_let_in(user) and db.lists_yards_of(saved.plan) { succeeds }
  claim if succeeds {
    run_spec.lists_all_warnings(db, accounts, user, saved, result)
  }

  each_once(saved.plan.drops).map(drop => warnings_at(user, db, accounts, drop, saved))
}

fn each_once(drops: [Drop]) -> List<Drop> {
  claim every drop in drops { result.has(drop) }
  claim every drop in result { drops.has(drop) }

  Set.of(drops).keys()
}

fn warnings_at(user: User, db: State, accounts: Members, drop: Drop, saved: Run) -> Warnings {
  claim succeeds == (access.is_let_in(user) and db.yards.row(drop.yard_id) is not none)
  claim if succeeds {
    result.drop == drop
      and run_spec.lists_warnings(db, accounts, user, drop, saved.plan.length, result.reviews)
      and run_spec.marks_just_new(db, saved, result)
  }

  report = answers.yard_report(user, db, accounts, drop.yard_id, saved.plan.length, drop.light)
  answer = report.answer else panic("it was given a length")
  warnings = answer.behind.filter(review => review.visit.rating is :difficult)
  Warnings { drop, reviews: warnings, new_ids: new_ids(warnings, saved.approval) }
}

fn new_ids(warnings: [Review], approval: Approval?) -> Set<Text> {
  claim every id: Text {
    result.has(id)
      == (approval is some(given) and any review in warnings {
        review.id == id
          and fingerprint(id, review.visit) is some(made)
          and not given.warnings.has(made)
      })
  }

  given = approval else return Set()
  Set.of(warnings.filter_map(review => {
    if given.warnings.has(try fingerprint(review.id, review.visit)) { none } else { review.id }
  }))
}

fn grounds(user: User, db: State, id: Str, saved: Run) -> Grounds {
  proved require identical(db.run(id), some(saved))
  claim if access.is_let_in(user) and db.has_every_planned_yard() { succeeds }
  claim if succeeds { result.id == id and are_present_grounds(db, result) }

  plan = saved.plan
  survey = Survey(db, user, [plan])
  prove survey.covers(db, plan)
  Grounds {
    id,
    plan,
    approval_id: saved.approval?.id,
    verdicts: plan.drops.map(drop => survey.verdict(drop, plan.length)),
    warnings: survey.warnings(plan),
  }
}

export mutation approve(
  user: User,
  edit db: State,
  edit tx: Tx,
  seen: Seen<Grounds>,
  reason: Reason?,
) {
  spec shown = seen.value
  spec is_allowed = is_office(user)
    and are_present_grounds(old db, shown)
    and (reason is not none or run_spec.is_easy_throughout(old db, shown.plan, shown.plan.length))
  claim if succeeds { is_allowed } else { not (is_allowed and (old db).has_every_planned_yard()) }

  // What's saved is what they were shown, so any other warning has the run checked again.
  claim if succeeds {
    db.run(shown.id) is some(saved)
      and saved.plan == shown.plan
      and saved.approval is some(given)
      and (given.by, given.reason) == (user.id, reason)
      and given.verdicts == shown.verdicts
      and given.warnings == shown.warnings
      and runs.is_only_change(db, old db, shown.id)
  }

  id = seen.value.id
  present = grounds(user, db, id, access.run(db, user, id, :plan_runs))
  seen.check_unchanged(
    present,
    message: "This run, an answer or a warning has changed since you saw it. Read it again.",
  )
  Grounds { plan, verdicts, warnings, .. } = present
  if reason is none and worst(verdicts) is not :easy {
    fail calls.invalid("This run isn't easy, so give a reason for approving it.", field: "reason")
  }

  approval = Approval { id: tx.new_id(), by: user.id, reason, verdicts, warnings }
  db.runs.put(id, Run { plan, approval }.to_row())
}
