// What the server saves, and the rules that it follows. Rows are held in memory, and each change is
// synced to a log on disk before the reply is sent.
import time
import server/members
import server/private_rows { Private }
import server/saved_state
import server/store
import ../share/fit { Length, Note, Verdict, Visit }
import ../share/names { name_key }
import ../share/plan { Plan }
import ./fingerprint { Fingerprint }
import ./roles { Role }

// A form shows the message that follows each `where`.
pub type UserName = Text
  where not it.is_blank() and it.char_count() <= 100, "Enter a name of up to 100 characters."

pub type YardName = Text
  where not it.is_blank() and it.char_count() <= 80, "Enter a name of up to 80 characters."

pub type Address = Text where it.char_count() <= 200, "Keep the address to 200 characters."

pub data Yard { name: YardName, address: Address, notes: Note }

pub data YardIndexes { name: store.Index<Text> }

// `State.rules` keeps the names apart. With a unique index, a release whose `name_key` took two
// saved names for the same wouldn't start.
pub YardIndexes is store.Indexes<Text, Yard> {
  fn add_keys(edit self, _id: Text, yard: Yard) { @name.add(name_key(yard.name)) }
}

pub data FormerNameIndexes { name: store.Index<Text> }

pub FormerNameIndexes is store.Indexes<(Text, Text), Text> {
  fn add_keys(edit self, key: (Text, Text), _newest_review: Text) { @name.add(name_key(key.1)) }
}

pub type Reason = Text
  where not it.is_blank() and it.char_count() <= 200, "Give a reason of up to 200 characters."

// `yard_name` and `yard_address` are as they were when it was written. Dispatchers can change a
// yard's, and that mustn't quietly turn this into a review of somewhere else. `set_aside` is an
// admin's reason for not counting it, which a warning can never have.
pub data Review {
  yard_id: Text,
  yard_name: YardName,
  yard_address: Address,
  visit: Visit,
  is_edited: Bool = false,
  set_aside: Reason? = none,
} where set_aside is none or visit.rating is :easy

pub fn Review.as_written(self) -> Review {
  // The rules let an admin change whatever this leaves out.
  claim result.set_aside is none and Review { ..result, set_aside: @set_aside } == self

  Review { ..self, set_aside: none }
}

// The visits that answers are made from.
pub fn counted(all: [Review]) -> List<Visit> {
  all.filter_map(review => if review.set_aside is none { review.visit } else { none })
}

// What's in a private row, for claims to talk about.
pub spec fn contents(stored: Private<Review>) -> Review? {
  stored.read(private_rows.read_as(stored.owner))
}

pub data ReviewIndexes {
  yard: store.Index<Text>,
  yard_name: store.Index<Text>,
  driver: store.Index<Text>,
}

pub ReviewIndexes is store.Indexes<Text, Private<Review>> {
  fn add_keys(edit self, _id: Text, stored: Private<Review>) {
    @yard.add(stored.read_for_index(@yard).yard_id)
    @yard_name.add(name_key(stored.read_for_index(@yard_name).yard_name))
    @driver.add(stored.owner)
  }
}

pub type TankerName = Text
  where not it.is_blank() and it.char_count() <= 30, "Enter a name of up to 30 characters."

pub data Tanker { name: TankerName, length: Length }

// `by` is its approver's id. They were shown `verdicts`, which has each drop's, and `warnings`.
pub data Approval {
  id: Text,
  by: Text,
  reason: Reason?,
  verdicts: List<Verdict>,
  warnings: Set<Fingerprint>,
}

pub data Run { plan: Plan, approval: Approval? = none }
  where approval is none or approval?.verdicts.size == plan.drops.size

// A run changes hands, so the office owns its row, and access.stet says who may read it.
pub fn Run.to_row(self) -> Private<Run> { Private("office", self) }

pub spec fn run_in(stored: Private<Run>) -> Run? { stored.read(private_rows.read_as(stored.owner)) }

pub data RunIndexes {
  yard: store.Index<Text>,
  day: store.Index<time.Date>,
  driver_day: store.Index<(Text, time.Date)>,
}

pub RunIndexes is store.Indexes<Text, Private<Run>> {
  fn add_keys(edit self, _id: Text, stored: Private<Run>) {
    spec planned = run_in(stored)?.plan
    claim every id: Text {
      @yard.has(id)
        == ((old @yard).has(id)
          or (planned is some(it) and any drop in it.drops { drop.yard_id == id }))
    }

    plan = stored.read_for_index(@day).plan
    for drop in plan.drops { @yard.add(drop.yard_id) }
    @day.add(plan.day)
    if plan.driver_id is some(driver_id) { @driver_day.add((driver_id, plan.day)) }
  }
}

// The server doesn't know a driver's time zone, so this is the date in the one that's furthest
// ahead.
pub fn latest_date(now: Moment) -> time.Date {
  // The rule and the mutations both call this, so only these claims would notice a mistake in it.
  claim if Moment.epoch() <= now { result.start_of_day() <= now + 14h }
  claim if Moment.epoch() <= now {
    every day: time.Date {
      if day.start_of_day() <= now + 14h { day <= result }
    }
  }

  time.date(now + 14h)
}

// How many of something each account has added, by its id and the date in UTC. Earlier days are
// kept, so that a clock that's set back gives nothing back.
pub type DailyCounts = store.Table<(Text, time.Date), Int>

pub type State {
  // By user id. Show these to others, and not email addresses.
  pub names: store.Table<Text, UserName> = store.Table(),
  pub yards: store.Table<Text, Yard, store.InMemory, YardIndexes> = store.Table(),  // by id
  pub tankers: store.Table<Text, Tanker> = store.Table(),                           // by id

  // By id, which is the order they were written in. Each one's owner is its driver. They're private
  // because they say who took fuel where, and when.
  pub reviews: store.Table<Text, Private<Review>, store.InMemory, ReviewIndexes> = store.Table(),
  pub reviews_added: DailyCounts = store.Table(),
  pub yards_added: DailyCounts = store.Table(),

  // By id. They're private because no driver may learn of another's.
  pub runs: store.Table<Text, Private<Run>, store.InMemory, RunIndexes> = store.Table(),
  pub runs_added: DailyCounts = store.Table(),

  // By a yard's id and a name that it gave up, the id of the newest review that it had then. It
  // keeps that name while it has that review or an earlier one.
  pub former_names: store.Table<(Text, Text), Text, store.InMemory, FormerNameIndexes> =
    store.Table(),
}

pub State is store.Tables

pub spec fn State.run(self, id: Str) -> Run? { run_in(try @runs.row(id)) }

// The reviews that were written while their yard had this name, with their ids.
pub fn State.reviews_under(self, name: Str) -> List<(Text, Private<Review>)> {
  claim every (id, stored) in result {
    @reviews.row(id) == stored and is_written_under(stored, name)
  }

  claim every id: Text {
    if @reviews.row(id) is some(stored) and is_written_under(stored, name) {
      result.has((id, stored))
    }
  }

  @reviews.all_with_key(it => it.yard_name, name_key(name)).to_list()
}

pub spec fn is_written_under(stored: Private<Review>, name: Str) -> Bool {
  contents(stored) is some(review) and name_key(review.yard_name) == name_key(name)
}

pub fn State.review_ids(self, yard_id: Str) -> List<Text> {
  claim every id: Text { result.has(id) == @is_review_of(id, yard_id) }

  @reviews.all_with_key(it => it.yard, yard_id).keys()
}

pub spec fn State.is_review_of(self, id: Text, yard_id: Str) -> Bool {
  @reviews.row(id) is some(stored) and contents(stored)?.yard_id == yard_id
}

// The ids of the yards that gave up this name, and still have a review from before they did.
pub fn State.former_holders(self, name: Str) -> List<Text> {
  claim every yard_id in result { @keeps_former_name(yard_id, name) }
  claim every yard_id: Text {
    if @keeps_former_name(yard_id, name) { result.has(yard_id) }
  }

  @given_up(name)
    .filter_map(((key, newest)) => if @has_review_up_to(key.0, newest) { key.0 } else { none })
}

fn State.given_up(self, name: Str) -> List<((Text, Text), Text)> {
  claim every (key, newest) in result {
    @former_names.row(key) == newest and name_key(key.1) == name_key(name)
  }

  claim every key: (Text, Text) {
    if @former_names.row(key) is some(newest) and name_key(key.1) == name_key(name) {
      result.has((key, newest))
    }
  }

  @former_names.all_with_key(it => it.name, name_key(name)).to_list()
}

fn State.has_review_up_to(self, yard_id: Str, newest: Str) -> Bool {
  claim result == @has_earlier_review(yard_id, newest)

  @review_ids(yard_id).any(id => id <= newest)
}

spec fn State.has_earlier_review(self, yard_id: Str, newest: Str) -> Bool {
  any id: Text { @is_review_of(id, yard_id) and id <= newest }
}

pub spec fn State.keeps_former_name(self, yard_id: Text, name: Str) -> Bool {
  any key: (Text, Text) {
    key.0 == yard_id
      and name_key(key.1) == name_key(name)
      and @former_names.row(key) is some(newest)
      and @has_earlier_review(yard_id, newest)
  }
}

pub spec fn State.has_every_reviewed_yard(self) -> Bool {
  every id: Text {
    if @reviews.row(id) is some(stored) {
      contents(stored) is some(review) and @yards.row(review.yard_id) is not none
    }
  }
}

pub proof fn starts_with_every_reviewed_yard() { claim State {}.has_every_reviewed_yard() }

pub spec fn State.lists_yards_of(self, plan: Plan) -> Bool {
  every drop in plan.drops { @yards.row(drop.yard_id) is not none }
}

pub spec fn State.has_every_planned_yard(self) -> Bool {
  every id: Text {
    if @run(id) is some(saved) { @lists_yards_of(saved.plan) }
  }
}

pub proof fn starts_with_every_planned_yard() { claim State {}.has_every_planned_yard() }

pub const database = saved_state.Database<State>.new()

// Whether the store gave these rows and accounts during the call that a claim is about.
pub spec fn was_just_read(db: State, accounts: members.Members) -> Bool {
  (any saved_state.Store<State>.state returned saved { identical(db, saved.value) })
    and (any saved_state.Store<State>.members returned saved { identical(accounts, saved.value) })
}

// Users sign in with an email address that they've shown is theirs. Their session is in a cookie.
pub const store_options: saved_state.Options = saved_state.Options {
  members: members.Options {
    token_transport: :cookie,
    names: :confirmed_emails,
    // So that an admin who leaves can be removed by another.
    top_role: Role.admin.rank(),
  },
}

// Whether a change does no more to a review than set it aside or restore it.
fn says_the_same(old_row: Private<Review>?, new_row: Private<Review>?) -> Bool {
  (some(was), some(row)) = (old_row, new_row) else return false
  reader = private_rows.read_as(was.owner)
  (some(earlier), some(review)) = (was.read(reader), row.read(reader)) else return false
  earlier.as_written() == review.as_written()
}

// Whether today's count has gone up by just as many as were added, and no other has moved.
fn is_counted(
  before: DailyCounts,
  after: DailyCounts,
  today: (Text, time.Date),
  added: Int,
) -> Bool {
  after.all_changes(before, (key, _, _) => added > 0 and key == today)
    and i128(after.get(today) else 0) == i128(before.get(today) else 0) + i128(added)
}

pub State is saved_state.Stored {
  keeps_members = true
  keeps_jobs = true
  staff_role = Role.dispatcher.rank()  // The lowest rank for an export that takes `Staff`.

  // This runs after every change, whichever mutation, job or sign-up made it. If a rule is broken,
  // nothing is saved.
  fn rules(before: State, after: State, edit tx: saved_state.Tx) {
    // A new table won't compile until it's listed here.
    State {
      names,
      yards,
      tankers,
      reviews,
      reviews_added,
      yards_added,
      runs,
      runs_added,
      former_names,
    } = after

    is_staff = tx.role >= Role.dispatcher.rank()

    only_own_name = names.all_changes(before.names, (member_id, _, _) => member_id == tx.user_id)
    kept_names = tx.keeps_rule("only staff can set someone else's name", only_own_name or is_staff)
    proved require kept_names

    // Otherwise a dispatcher could choose whose name a driver's next review appears in.
    only_invitees = names.all_changes(before.names, (member_id, _, _) => {
      member_id == tx.user_id or tx.members.get(member_id)?.invited != false
    })

    tx.guard_rule("staff only name someone who hasn't yet accepted an invitation", only_invitees)

    // A review is shown with its driver's name from this table.
    has_no_reviews = names.all_changes(before.names, (member_id, _, _) => {
      reviews.count_by(it => it.driver, member_id) == 0
    })

    kept_bylines = tx.keeps_rule("the name on a review never changes", has_no_reviews)
    proved require kept_bylines

    // A dispatcher who could make an admin could do all that an admin can.
    may_give_roles = tx.role >= Role.admin.rank()
      or tx.members.new_roles().all(given => is_staff and given.role == Role.driver.rank())
    tx.guard_rule("a dispatcher can make a driver, and other roles take an admin", may_give_roles)

    yards_are_only_added = yards.all_old_rows(before.yards, _ => false)
    kept_yards =
      tx.keeps_rule("only staff can edit or remove a yard", yards_are_only_added or is_staff)
    proved require kept_yards

    added_by_insider = yards.all_changes(before.yards, (_, _, _) => tx.role >= Role.driver.rank())
    kept_insiders = tx.keeps_rule("nobody adds a yard until they're let in", added_by_insider)
    proved require kept_insiders

    // If a yard were listed twice, an answer about one entry would miss the other's reviews.
    is_listed_once = yards.all_changes(before.yards, (id, old_yard, new_yard) => {
      yard = new_yard else return true
      old_yard?.name == yard.name
        or yards.all_with_key(it => it.name, name_key(yard.name)).keys().all(holder => holder == id)
    })

    kept_once = tx.keeps_rule("a yard isn't given another's name", is_listed_once)
    proved require kept_once

    // People know a yard by its name, so handing that on would take the yard's warnings off it.
    has_its_reviews = yards.all_changes(before.yards, (id, old_yard, new_yard) => {
      yard = new_yard else return true
      old_yard?.name == yard.name
        or after.reviews_under(yard.name)
          .all(((_, row)) => row.read(private_rows.read_as(row.owner))?.yard_id == id)
    })

    kept_reviews =
      tx.keeps_rule("a name stays with the yard that was reviewed under it", has_its_reviews)
    proved require kept_reviews

    // The next three do the same for every name that a yard has had since a review was written.
    is_recorded = yards.all_changes(before.yards, (id, old_yard, new_yard) => {
      (some(was), some(yard)) = (old_yard, new_yard) else return true
      was.name == yard.name
        or after.review_ids(id).all(
          review_id => former_names.get((id, was.name)) is some(newest) and review_id <= newest
        )
    })

    kept_record = tx.keeps_rule("a reviewed yard's name is recorded as it's given up", is_recorded)
    proved require kept_record

    is_remembered = former_names.all_changes(before.former_names, (key, old_newest, new_newest) => {
      was = old_newest else return true
      after.review_ids(key.0).all(id => id > was or (new_newest is some(newest) and id <= newest))
    })

    kept_former =
      tx.keeps_rule("a former name lasts as long as any review from before it", is_remembered)
    proved require kept_former

    is_not_kept = yards.all_changes(before.yards, (id, old_yard, new_yard) => {
      yard = new_yard else return true
      old_yard?.name == yard.name or after.former_holders(yard.name).all(holder => holder == id)
    })

    kept_from_others =
      tx.keeps_rule("a yard isn't given a former name that another keeps", is_not_kept)
    proved require kept_from_others

    fleet_is_same = tankers.all_changes(before.tankers, (_, _, _) => false)
    kept_fleet = tx.keeps_rule("only staff can change the fleet", fleet_is_same or is_staff)
    proved require kept_fleet

    only_own_reviews = reviews.all_changes(before.reviews, (_, old_row, new_row) => {
      says_the_same(old_row, new_row)
        or ((old_row is none or old_row?.owner == tx.user_id)
          and (new_row is none or new_row?.owner == tx.user_id))
    })

    kept_own_reviews =
      tx.keeps_rule("only its author can write, edit or remove a review", only_own_reviews)
    proved require kept_own_reviews

    only_drivers = reviews.all_changes(before.reviews, (_, old_row, new_row) => {
      says_the_same(old_row, new_row) or tx.role == Role.driver.rank()
    })

    kept_drivers = tx.keeps_rule("only drivers can write, edit or remove reviews", only_drivers)
    proved require kept_drivers

    only_admins = reviews.all_changes(before.reviews, (_, old_row, new_row) => {
      not says_the_same(old_row, new_row) or tx.role == Role.admin.rank()
    })

    kept_admins = tx.keeps_rule("only an admin sets a review aside or restores it", only_admins)
    proved require kept_admins

    // Otherwise a driver could restore their own review by rewording its note.
    stays_aside = reviews.all_changes(before.reviews, (_, old_row, new_row) => {
      row = new_row else return true
      review = row.read(private_rows.read_as(row.owner)) else return false
      earlier = old_row else return review.set_aside is none
      was = earlier.read(private_rows.read_as(earlier.owner)) else return false
      if was.visit.trip() == review.visit.trip() and was.visit.rating == review.visit.rating {
        says_the_same(old_row, new_row) or review.set_aside == was.set_aside
      } else {
        review.set_aside is none
      }
    })

    kept_aside = tx.keeps_rule("only a new length, light or rating counts afresh", stays_aside)
    proved require kept_aside

    names_its_yard = reviews.all_changes(before.reviews, (_, old_row, new_row) => {
      row = new_row else return true
      review = row.read(private_rows.read_as(row.owner)) else return false
      if old_row is some(earlier) {
        earlier.read(private_rows.read_as(earlier.owner)) is some(was)
          and was.yard_id == review.yard_id
          and was.yard_name == review.yard_name
          and was.yard_address == review.yard_address
      } else {
        yards.get(review.yard_id) is some(yard)
          and yard.name == review.yard_name
          and yard.address == review.yard_address
      }
    })

    kept_its_yard = tx.keeps_rule("a review keeps the yard that it was about", names_its_yard)
    proved require kept_its_yard

    has_happened = reviews.all_changes(before.reviews, (_, old_row, new_row) => {
      row = new_row else return true
      review = row.read(private_rows.read_as(row.owner)) else return false
      says_the_same(old_row, new_row) or review.visit.day <= latest_date(tx.now)
    })

    kept_past = tx.keeps_rule("nobody reviews a visit that hasn't happened", has_happened)
    proved require kept_past

    // This isn't in Visit's type, since rows that were saved with such dates still have to open.
    is_recent = reviews.all_changes(before.reviews, (_, old_row, new_row) => {
      row = new_row else return true
      review = row.read(private_rows.read_as(row.owner)) else return false
      says_the_same(old_row, new_row) or review.visit.day.year >= 2000
    })

    kept_recent = tx.keeps_rule("no review is written with a date before 2000", is_recent)
    proved require kept_recent

    shows_edits = reviews.all_changes(before.reviews, (_, old_row, new_row) => {
      (some(_), some(row)) = (old_row, new_row) else return true
      review = row.read(private_rows.read_as(row.owner)) else return false
      says_the_same(old_row, new_row) or review.is_edited
    })

    kept_marks = tx.keeps_rule("a review that has been changed is marked as edited", shows_edits)
    proved require kept_marks

    runs_are_same = runs.all_changes(before.runs, (_, _, _) => false)
    kept_runs = tx.keeps_rule("only staff can plan or change a run", runs_are_same or is_staff)
    proved require kept_runs

    reviews_are_same = reviews.all_changes(before.reviews, (_, _, _) => false)
    kept_apart =
      tx.keeps_rule("nothing done to a run changes a review", runs_are_same or reviews_are_same)
    proved require kept_apart

    has_listed_yards = runs.all_changes(before.runs, (_, _, new_row) => {
      row = new_row else return true
      run = row.read(private_rows.read_as(row.owner)) else return false
      run.plan.drops.all(drop => yards.has(drop.yard_id))
    })

    kept_listed = tx.keeps_rule("a run only goes to yards that are listed", has_listed_yards)
    proved require kept_listed

    // Otherwise a run could show "Approved" for trips that its approver never saw.
    is_as_approved = runs.all_changes(before.runs, (_, old_row, new_row) => {
      row = new_row else return true
      run = row.read(private_rows.read_as(row.owner)) else return false
      approval = run.approval else return true
      earlier = old_row else return false
      was = earlier.read(private_rows.read_as(earlier.owner)) else return false
      was.plan.length == run.plan.length
        and was.plan.drops == run.plan.drops
        and (was.approval == approval or approval.by == tx.user_id)
    })

    kept_approvals =
      tx.keeps_rule("an approval is its approver's, for one length and drops", is_as_approved)
    proved require kept_approvals

    // So the table grows by as many as are added, which is how they're counted below.
    adds_run = not runs.all_changes(before.runs, (_, old_row, _) => old_row is not none)
    only_adds = not adds_run or runs.all_old_rows(before.runs, _ => false)
    kept_others = tx.keeps_rule("adding runs changes none that's already there", only_adds)
    proved require kept_others

    today = (copy tx.user_id, time.date(tx.now))
    adds_review = not reviews.all_changes(before.reviews, (_, old_row, _) => old_row is not none)
    adds_yard = not yards.all_changes(before.yards, (_, old_yard, _) => old_yard is not none)
    new_runs = max(Int(runs.size()) - before.runs.size(), 0)
    counts_once = is_counted(before.reviews_added, reviews_added, today, Int(adds_review))
      and is_counted(before.yards_added, yards_added, today, Int(adds_yard))
      and is_counted(before.runs_added, runs_added, today, new_runs)
    kept_counts = tx.keeps_rule("what's added counts once, and is never given back", counts_once)
    proved require kept_counts

    is_within_limits = reviews_added.all_new_values(before.reviews_added, it => it, it => it <= 100)
      and yards_added.all_new_values(before.yards_added, it => it, it => it <= 500)
      and runs_added.all_new_values(before.runs_added, it => it, it => it <= 500)
    kept_limits = tx.keeps_rule("no account adds more than its day's limit", is_within_limits)
    proved require kept_limits

    if not tx.skips_proof {
      // Two yards that were added together would count as one.
      proved require every one: Text {
        every other: Text {
          one == other
            or not (yards.row(one) is not none and before.yards.row(one) is none)
            or not (yards.row(other) is not none and before.yards.row(other) is none)
        }
      }

      // People act on one review at a time, and mustn't lose another by it.
      proved require every one: Text {
        every other: Text {
          one == other
            or reviews.row(one) == before.reviews.row(one)
            or reviews.row(other) == before.reviews.row(other)
        }
      }

      // The list of the newest reviews would be refused if one's yard were missing.
      proved require if before.has_every_reviewed_yard() { after.has_every_reviewed_yard() }

      // So would a list of runs, if a drop's were.
      proved require if before.has_every_planned_yard() { after.has_every_planned_yard() }
    }
  }

  // Removing a yard would be a way to remove its reviews.
  fn invariants(before: State, after: State, edit checks: saved_state.Checks) {
    State { yards, reviews, runs, .. } = after
    no_reviews_left = yards.all_changes(before.yards, (id, _, _) => {
      yards.has(id) or reviews.count_by(it => it.yard, id) == 0
    })

    kept_yards = checks.keeps_rule("a yard that has reviews isn't removed", no_reviews_left)
    proved require kept_yards

    no_drops_left = yards.all_changes(before.yards, (id, _, _) => {
      yards.has(id) or runs.count_by(it => it.yard, id) == 0
    })

    kept_drops = checks.keeps_rule("a yard that's on a run isn't removed", no_drops_left)
    proved require kept_drops
  }
}
