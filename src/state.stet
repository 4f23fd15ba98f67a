// What the server saves. Rows are held in memory, and each change is synced to a log on disk before
// the reply is sent.
part rules, yard_names

import time
import server/members
import server/private_rows { Private }
import server/saved_state
import server/store
import ../share/fit { Length, Note, Verdict, Visit }
import ../share/names { name_key }
import ../share/plan { Plan }
import ./fingerprint { Fingerprint }
import ./roles { Role }

// A form shows the message that follows each `where`.
pub type UserName = Text
  where not it.is_blank() and it.char_count() <= 100, "Enter a name of up to 100 characters."

pub type YardName = Text
  where not it.is_blank() and it.char_count() <= 80, "Enter a name of up to 80 characters."

pub type Address = Text where it.char_count() <= 200, "Keep the address to 200 characters."

pub data Yard { name: YardName, address: Address, notes: Note }

pub data YardIndexes { name: store.Index<Text> }

// `State.rules` keeps the names apart. With a unique index, a release whose `name_key` took two
// saved names for the same wouldn't start.
pub YardIndexes is store.Indexes<Text, Yard> {
  fn add_keys(edit self, _id: Text, yard: Yard) { @name.add(name_key(yard.name)) }
}

// Finds the rows of `former_names` by the name, which comes second in their keys.
pub data FormerNameIndexes { name: store.Index<Text> }

pub FormerNameIndexes is store.Indexes<(Text, Text), Text> {
  fn add_keys(edit self, key: (Text, Text), _newest_review: Text) { @name.add(name_key(key.1)) }
}

pub type Reason = Text
  where not it.is_blank() and it.char_count() <= 200, "Give a reason of up to 200 characters."

// `yard_name` and `yard_address` are as they were when it was written. Dispatchers can change a
// yard's, and that mustn't quietly turn this into a review of somewhere else. `set_aside` is an
// admin's reason for not counting it, which a warning can never have.
pub data Review {
  yard_id: Text,
  yard_name: YardName,
  yard_address: Address,
  visit: Visit,
  is_edited: Bool = false,
  set_aside: Reason? = none,
} where set_aside is none or visit.rating is :easy

pub fn Review.as_written(self) -> Review {
  // The rules let an admin change whatever this leaves out.
  claim result.set_aside is none and Review { ..result, set_aside: @set_aside } == self

  Review { ..self, set_aside: none }
}

// What's in a private row, for claims to talk about.
pub spec fn contents(stored: Private<Review>) -> Review? {
  stored.read(private_rows.read_as(stored.owner))
}

pub data ReviewIndexes {
  yard: store.Index<Text>,
  yard_name: store.Index<Text>,
  driver: store.Index<Text>,
}

pub ReviewIndexes is store.Indexes<Text, Private<Review>> {
  fn add_keys(edit self, _id: Text, stored: Private<Review>) {
    @yard.add(stored.read_for_index(@yard).yard_id)
    @yard_name.add(name_key(stored.read_for_index(@yard_name).yard_name))
    @driver.add(stored.owner)
  }
}

pub type TankerName = Text
  where not it.is_blank() and it.char_count() <= 30, "Enter a name of up to 30 characters."

pub data Tanker { name: TankerName, length: Length }

// `by` is its approver's id. They were shown `verdicts`, which has each drop's, and `warnings`.
pub data Approval {
  id: Text,
  by: Text,
  reason: Reason?,
  verdicts: List<Verdict>,
  warnings: Set<Fingerprint>,
}

pub data Run { plan: Plan, approval: Approval? = none }
  where approval is none or approval?.verdicts.size == plan.drops.size

// A run changes hands, so the office owns its row, and access.stet says who may read it.
pub fn Run.to_row(self) -> Private<Run> { Private("office", self) }

pub spec fn run_in(stored: Private<Run>) -> Run? { stored.read(private_rows.read_as(stored.owner)) }

pub data RunIndexes {
  yard: store.Index<Text>,
  day: store.Index<time.Date>,
  driver_day: store.Index<(Text, time.Date)>,
}

pub RunIndexes is store.Indexes<Text, Private<Run>> {
  fn add_keys(edit self, _id: Text, stored: Private<Run>) {
    spec planned = run_in(stored)?.plan
    claim every id: Text {
      @yard.has(id)
        == ((old @yard).has(id)
          or (planned is some(it) and any drop in it.drops { drop.yard_id == id }))
    }

    plan = stored.read_for_index(@day).plan
    for drop in plan.drops { @yard.add(drop.yard_id) }
    @day.add(plan.day)
    if plan.driver_id is some(driver_id) { @driver_day.add((driver_id, plan.day)) }
  }
}

// The server doesn't know a driver's time zone, so this is the date in the one that's furthest
// ahead.
pub fn latest_date(now: Moment) -> time.Date {
  // The rule and the mutations both call this, so only these claims would notice a mistake in it.
  claim if Moment.epoch() <= now { result.start_of_day() <= now + 14h }
  claim if Moment.epoch() <= now {
    every day: time.Date {
      if day.start_of_day() <= now + 14h { day <= result }
    }
  }

  time.date(now + 14h)
}

// How many of something each account has added, by its id and the date in UTC. Earlier days are
// kept, so that a clock that's set back gives nothing back.
pub type DailyCounts = store.Table<(Text, time.Date), Int>

pub type State {
  // By user id. Show these to others, and not email addresses.
  pub names: store.Table<Text, UserName> = store.Table(),
  pub yards: store.Table<Text, Yard, store.InMemory, YardIndexes> = store.Table(),  // by id
  pub tankers: store.Table<Text, Tanker> = store.Table(),                           // by id

  // By id, which is the order they were written in. Each one's owner is its driver. They're private
  // because they say who took fuel where, and when.
  pub reviews: store.Table<Text, Private<Review>, store.InMemory, ReviewIndexes> = store.Table(),
  pub reviews_added: DailyCounts = store.Table(),
  pub yards_added: DailyCounts = store.Table(),

  // By id. They're private because no driver may learn of another's.
  pub runs: store.Table<Text, Private<Run>, store.InMemory, RunIndexes> = store.Table(),
  pub runs_added: DailyCounts = store.Table(),

  // By a yard's id and a name that it gave up, the id of the newest review that it had then. It
  // keeps that name while it has that review or an earlier one.
  pub former_names: store.Table<(Text, Text), Text, store.InMemory, FormerNameIndexes> =
    store.Table(),
}

pub State is store.Tables

pub spec fn State.run(self, id: Str) -> Run? { run_in(try @runs.row(id)) }

pub spec fn State.has_every_reviewed_yard(self) -> Bool {
  every id: Text {
    if @reviews.row(id) is some(stored) {
      contents(stored) is some(review) and @yards.row(review.yard_id) is not none
    }
  }
}

pub proof fn starts_with_every_reviewed_yard() { claim State {}.has_every_reviewed_yard() }

pub spec fn State.lists_yards_of(self, plan: Plan) -> Bool {
  every drop in plan.drops { @yards.row(drop.yard_id) is not none }
}

pub spec fn State.has_every_planned_yard(self) -> Bool {
  every id: Text {
    if @run(id) is some(saved) { @lists_yards_of(saved.plan) }
  }
}

pub proof fn starts_with_every_planned_yard() { claim State {}.has_every_planned_yard() }

pub const database = saved_state.Database<State>.new()

// Whether the store gave these rows and accounts during the call that a claim is about.
pub spec fn was_just_read(db: State, accounts: members.Members) -> Bool {
  (any saved_state.Store<State>.state returned saved { identical(db, saved.value) })
    and (any saved_state.Store<State>.members returned saved { identical(accounts, saved.value) })
}

// Users sign in with an email address that they've shown is theirs. Their session is in a cookie.
pub const store_options: saved_state.Options = saved_state.Options {
  members: members.Options {
    token_transport: :cookie,
    names: :confirmed_emails,
    // So that an admin who leaves can be removed by another.
    top_role: Role.admin.rank(),
  },
}

pub State is saved_state.Stored {
  keeps_members = true
  keeps_jobs = true
  staff_role = Role.dispatcher.rank()  // The lowest rank for an export that takes `Staff`.

  // This runs after every change, whichever mutation, job or sign-up made it. If a rule is broken,
  // nothing is saved.
  fn rules(before: State, after: State, edit tx: saved_state.Tx) {
    // A new table won't compile until it's listed here, which is the time to give it rules.
    State {
      names: _,
      yards: _,
      tankers: _,
      reviews: _,
      reviews_added: _,
      yards_added: _,
      runs: _,
      runs_added: _,
      former_names: _,
    } = after

    rules_for_people(before, after, edit tx)
    rules_for_yards(before, after, edit tx)
    rules_for_giving_names(before, after, edit tx)
    rules_for_former_names(before, after, edit tx)
    rules_for_fleet(before, after, edit tx)
    rules_for_who_reviews(before, after, edit tx)
    rules_for_what_reviews_say(before, after, edit tx)
    rules_for_runs(before, after, edit tx)
    rules_for_counts(before, after, edit tx)

    // Stet only has each mutation prove those functions' rules if this has a `proved require` too.
    if not tx.skips_proof {
      // The list of the newest reviews would be refused if one's yard were missing.
      proved require if before.has_every_reviewed_yard() { after.has_every_reviewed_yard() }

      // So would a list of runs, if a drop's were.
      proved require if before.has_every_planned_yard() { after.has_every_planned_yard() }
    }
  }

  // Removing a yard would be a way to remove its reviews.
  fn invariants(before: State, after: State, edit checks: saved_state.Checks) {
    State { yards, reviews, runs, .. } = after
    no_reviews_left = yards.all_changes(before.yards, (id, _, _) => {
      yards.has(id) or reviews.count_by(it => it.yard, id) == 0
    })

    kept_yards = checks.keeps_rule("a yard that has reviews isn't removed", no_reviews_left)
    proved require kept_yards

    no_drops_left = yards.all_changes(before.yards, (id, _, _) => {
      yards.has(id) or runs.count_by(it => it.yard, id) == 0
    })

    kept_drops = checks.keeps_rule("a yard that's on a run isn't removed", no_drops_left)
    proved require kept_drops
  }
}
