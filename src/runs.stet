// Planning a run, and repeating one.
import calls { CallError, Edit, Seen }
import server/backend { Tx, User }
import server/members { Members }
import ../share/plan { Plan, RunDay }
import ../share/weekly { Weekly, out_of_range }
import ./access { is_let_in, is_office, may_see }
import ./account
import ./daily_limits
import ./roles { Role }
import ./state { State, database }

pub data Run { key id: Text, plan: Plan }

export query one(user: User, db: State, id: Text) -> Run {
  claim succeeds == (db.run(id) is some(saved) and may_see(user, saved))
  claim if succeeds { result.id == id and db.run(id)?.plan == result.plan }

  Run { id, plan: access.run(db, user, id, :look).plan }
}

pub data Driver { key id: Text, name: Text, email: Text }

// The enabled drivers, of whom a driver gets only themselves. This reads the accounts, so it's kept
// apart from the runs, whose queries then run again only when something is saved.
export query drivers(user: User) -> List<Driver> {
  claim before enabled_drivers(caller, db, accounts) {
    state.was_just_read(db, accounts) and caller == user
  }

  claim if succeeds { enabled_drivers returned result }
  claim fails == (enabled_drivers failed)
  claim if fails CallError(refusal) { enabled_drivers failed CallError(refusal) }

  enabled_drivers(user, database.state(), database.members())
}

pub fn enabled_drivers(user: User, db: State, accounts: Members) -> List<Driver> {
  claim succeeds == is_let_in(user)
  claim if succeeds and not is_office(user) {
    every driver in result { driver.id == user.id }
  }

  access.people_on_runs(accounts, user).filter(is_enabled_driver).map(member => Driver {
    id: member.id,
    name: account.name_of(db, member.id),
    email: member.name,
  })
}

// Whether all that's saved is as it was, apart from the run with this id.
pub spec fn is_only_change(db: State, was: State, id: Text) -> Bool {
  identical(db, State { ..was, runs: db.runs })
    and every other: Text { other == id or db.runs.row(other) == was.runs.row(other) }
}

spec fn may_be_chosen(accounts: Members, driver_id: Text?) -> Bool {
  id = driver_id else return true
  accounts.get(id) is some(member) and member.role == Role.driver.rank() and not member.disabled
}

export mutation add(user: User, edit db: State, edit tx: Tx, plan: Plan) -> Text {
  spec has_room = daily_limits.so_far(old db.runs_added, user.id, old tx.now) < 500
  claim succeeds
    == (is_office(user)
      and (old db).lists_yards_of(plan)
      and may_be_chosen(old tx.members, plan.driver_id)
      and has_room)
  claim if succeeds {
    old db.runs.row(result) is none
      and db.run(result) == state.Run { plan }
      and is_only_change(db, State { ..old db, runs_added: db.runs_added }, result)
  }

  access.permit(user.role, :plan_runs)
  check_yards(db, plan)
  check_driver(tx.members, plan.driver_id)
  daily_limits.count(edit db.runs_added, :runs, 1, user.id, tx.now)
  id = tx.new_id()
  db.runs.insert(id, state.Run { plan }.to_row())
  id
}

// Returns the copies' ids, with the earliest first.
export mutation repeat(
  user: User,
  edit db: State,
  edit tx: Tx,
  seen: Seen<Run>,
  weekly: Weekly,
) -> List<Text> {
  spec shown = seen.value.plan
  spec so_far = daily_limits.so_far(old db.runs_added, user.id, old tx.now)
  claim succeeds
    == (is_office(user)
      and (old db).run(seen.value.id)?.plan == shown
      and weekly.is_in_range()
      and (old db).lists_yards_of(shown)
      and may_be_chosen(old tx.members, shown.driver_id)
      and so_far + weekly.weeks <= 500)
  claim if not is_let_in(user) {
    fails CallError(refusal) and identical(refusal, calls.forbidden(access.why_not(:plan_runs)))
  }

  claim if succeeds {
    result.size == weekly.weeks and every week, id in result {
      old db.runs.row(id) is none
        and db.run(id) is some(made)
        and made == state.Run { plan: Plan { ..shown, day: made.plan.day } }
        and weekly.first_day.plus_days(7 * week) == made.plan.day
    }
  }

  claim if succeeds {
    identical(db, State { ..old db, runs: db.runs, runs_added: db.runs_added })
      and every other: Text {
        result.has(other) or db.runs.row(other) == old db.runs.row(other)
      }
  }

  claim if succeeds {
    db.runs.count_in(:all) == old db.runs.count_in(:all) + weekly.weeks
      and daily_limits.so_far(db.runs_added, user.id, old tx.now) == so_far + weekly.weeks
  }

  id = seen.value.id
  plan = access.run(db, user, id, :plan_runs).plan
  seen.check_unchanged(
    Run { id, plan },
    message: "This run has changed since you saw it. Read it again.",
  )
  days = weekly.days() else fail calls.invalid(out_of_range, field: "first_day")
  check_yards(db, plan)

  // A run may keep a driver who has gone, but a copy is a new run.
  if not is_available(tx.members, plan.driver_id) {
    fail calls.invalid("This run's driver is no longer available. Give it another, or none, first.")
  }

  daily_limits.count(edit db.runs_added, :runs, days.size, user.id, tx.now)
  insert_copies(edit db, edit tx, plan, days)
}

// Whether all that has changed is that there's a copy under each id, for the day in its position.
spec fn has_only_copies(db: State, was: State, plan: Plan, days: [RunDay], ids: [Text]) -> Bool {
  identical(db, State { ..was, runs: db.runs })
    and db.runs.has_same_origin(was.runs)
    and db.runs.count_in(:all) == was.runs.count_in(:all) + ids.size
    and (every i, id in ids {
      made = state.Run { plan: Plan { ..plan, day: days[i] } }
      was.runs.row(id) is none and identical(db.runs.row(id), some(made.to_row()))
    })
    and every other: Text {
      ids.has(other) or identical(db.runs.row(other), was.runs.row(other))
    }
}

fn insert_copies(edit db: State, edit tx: Tx, plan: Plan, days: [RunDay]) -> List<Text> {
  claim result.size == days.size and has_only_copies(db, old db, plan, days, result)

  var ids = List<Text>()
  for done, day in days {
    invariant ids.size == done and has_only_copies(db, old db, plan, days, ids)

    id = tx.new_id()
    db.runs.insert(id, state.Run { plan: Plan { ..plan, day } }.to_row())
    ids.push(id)
  }

  ids
}

export mutation update(
  user: User,
  edit db: State,
  edit tx: Tx,
  id: Text,
  change: Edit<Plan>,
) -> Plan {
  spec before = (old db).run(id)
  claim succeeds
    == (is_office(user)
      and before is some(was)
      and change.over(was.plan) returns typed
      and (old db).lists_yards_of(typed)
      and (typed.driver_id == was.plan.driver_id or may_be_chosen(old tx.members, typed.driver_id)))
  claim if succeeds and before is some(was) {
    is_only_relabeled = result
      == Plan { ..was.plan, name: result.name, day: result.day, driver_id: result.driver_id }
    approval = if is_only_relabeled { was.approval } else { none }
    result == change.over(was.plan)
      and db.run(id) == state.Run { plan: result, approval }
      and is_only_change(db, old db, id)
  }

  saved = access.run(db, user, id, :plan_runs)
  plan = change.over(saved.plan)
  check_yards(db, plan)
  if plan.driver_id != saved.plan.driver_id { check_driver(tx.members, plan.driver_id) }
  approval = if plan.has_same_trips(saved.plan) { saved.approval } else { none }
  db.runs.put(id, state.Run { plan, approval }.to_row())
  plan
}

export mutation remove(user: User, edit db: State, seen: Seen<Run>) {
  claim succeeds == (is_office(user) and (old db).run(seen.value.id)?.plan == seen.value.plan)
  claim if succeeds {
    db.runs.row(seen.value.id) is none and is_only_change(db, old db, seen.value.id)
  }

  id = seen.value.id
  seen.check_unchanged(Run { id, plan: access.run(db, user, id, :plan_runs).plan })
  db.runs.remove(id)
}

// A yard may have been removed while the form was open.
fn check_yards(db: State, plan: Plan) {
  if plan.drops.find_where(drop => not db.yards.has(drop.yard_id)) is some(position) {
    fail calls.invalid("The yard of drop {position + 1} isn't on the list.")
  }
}

fn check_driver(accounts: Members, driver_id: Text?) {
  if not is_available(accounts, driver_id) {
    fail calls.invalid("Choose a driver whose account is enabled, or none.", field: "driver_id")
  }
}

fn is_available(accounts: Members, driver_id: Text?) -> Bool {
  id = driver_id else return true
  accounts.get(id) is some(member) and is_enabled_driver(member)
}

fn is_enabled_driver(member: members.Member) -> Bool {
  roles.with_rank(member.role) is :driver and not member.disabled
}
