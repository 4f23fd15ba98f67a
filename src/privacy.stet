// Proves that someone who is waiting to be let in learns nothing about the yards, the fleet, the
// reviews or the runs, not even from how they're refused. None of this runs.
import calls { CallError, Edit, Seen }
import time
import server/backend { Tx, User }
import ../share/fit { Length, Light, Visit }
import ../share/listing { Listing }
import ../share/plan { Plan }
import ../share/weekly { Weekly }
import ./access
import ./account
import ./answers
import ./approvals { Grounds }
import ./fleet
import ./moderation { Standing }
import ./reviews
import ./run_answers
import ./run_lists
import ./runs
import ./state { Reason, State, TankerName }
import ./yards

// Every export about yards, tankers, reviews, answers or runs, with its arguments. Add a case for a
// new one.
pub type Call =
  | at_yard(id: Text, length: Length?, light: Light)
  | everywhere
  | briefing(id: Text)
  | approve(seen: Seen<Grounds>, reason: Reason?)
  | list_tankers
  | add_tanker(name: TankerName, length: Length)
  | remove_tanker(id: Text)
  | set_aside(seen: Seen<Standing>, reason: Reason)
  | restore(seen: Seen<Standing>)
  | newest_reviews(only_own: Bool, before: Text?)
  | add_review(visit: Visit, chosen: Listing)
  | update_review(id: Text, change: Edit<Visit>)
  | remove_review(seen: Seen<reviews.Report>)
  | run_report(id: Text)
  | coming_runs(today: time.Date)
  | count_to_check(today: time.Date)
  | earlier_runs(today: time.Date, before: Text?)
  | drivers
  | one_run(id: Text)
  | add_run(plan: Plan)
  | repeat_run(seen: Seen<runs.Run>, weekly: Weekly)
  | update_run(id: Text, change: Edit<Plan>)
  | remove_run(seen: Seen<runs.Run>)
  | list_yards
  | one_yard(id: Text)
  | add_yard(details: yards.Details)
  | update_yard(id: Text, change: Edit<yards.Details>)
  | remove_yard(seen: Seen<yards.Yard>)

fn make_call(user: User, edit db: State, edit tx: Tx, call: Call) {
  match call {
    :at_yard(id, length, light) => _ = answers.yard_report(user, db, tx.members, id, length, light)
    :everywhere => _ = answers.everywhere(user, db)
    :briefing(id) => _ = approvals.brief(user, db, tx.members, id)
    :approve(seen, reason) => approvals.approve(user, edit db, edit tx, seen, reason)
    :list_tankers => _ = fleet.list(user, db)
    :add_tanker(name, length) => fleet.add(user, edit db, edit tx, name, length)
    :remove_tanker(id) => fleet.remove(user, edit db, id)
    :set_aside(seen, reason) => moderation.set_aside(user, edit db, seen, reason)
    :restore(seen) => moderation.restore(user, edit db, seen)
    :newest_reviews(only_own, before) =>
      _ = reviews.newest_page(user, db, tx.members, only_own, before)
    :add_review(visit, chosen) => _ = reviews.add(user, edit db, edit tx, visit, chosen)
    :update_review(id, change) => _ = reviews.update(user, edit db, edit tx, id, change)
    :remove_review(seen) => reviews.remove(user, edit db, seen)
    :run_report(id) => _ = run_answers.one(user, db, id)
    :coming_runs(today) => _ = run_lists.coming(user, db, today)
    :count_to_check(today) => _ = run_lists.count_to_check(user, db, today)
    :earlier_runs(today, before) => _ = run_lists.earlier(user, db, today, before)
    :drivers => _ = runs.enabled_drivers(user, db, tx.members)
    :one_run(id) => _ = runs.one(user, db, id)
    :add_run(plan) => _ = runs.add(user, edit db, edit tx, plan)
    :repeat_run(seen, weekly) => _ = runs.repeat(user, edit db, edit tx, seen, weekly)
    :update_run(id, change) => _ = runs.update(user, edit db, edit tx, id, change)
    :remove_run(seen) => runs.remove(user, edit db, seen)
    :list_yards => _ = yards.list(user, db)
    :one_yard(id) => _ = yards.one(user, db, id)
    :add_yard(details) => _ = yards.add(user, edit db, edit tx, details)
    :update_yard(id, change) => _ = yards.update(user, edit db, id, change)
    :remove_yard(seen) => yards.remove(user, edit db, seen)
  }
}

// Returns none if the call is answered, or fails in some other way.
fn refusal(user: User, edit db: State, edit tx: Tx, call: Call) -> CallError? {
  make_call(user, edit db, edit tx, call) catch failure {
    return match failure {
      CallError(refused) => refused
      else => none
    }
  }

  none
}

// `one` and `other` are any two firms' data. The call is refused on both, and in the same way.
pub fn is_refused_alike(
  user: User,
  edit one: State,
  edit other: State,
  edit tx: Tx,
  call: Call,
) -> ProofOnly<Bool> fails nothing {
  claim result

  first = refusal(user, edit one, edit tx, call)
  second = refusal(user, edit other, edit tx, call)
  proof_only(access.is_let_in(user) or (first is not none and identical(first, second)))
}

// The one query that does answer them depends on nothing that's saved, apart from their own name.
pub proof fn own_account_tells_nothing(user: User, one: State, other: State) {
  require one.names.row(user.id) == other.names.row(user.id)
  claim account.me(user, one) == account.me(user, other)
}
