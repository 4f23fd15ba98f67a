// These tests break each rule in `State.rules` on purpose. The mutations never do, so nothing else
// would notice if a rule were weakened or removed.
import error
import system

with Fs, Disk, FileInfo, FileControl = system.FakeDisk.new()

const visited_on = time.Date { year: 2027, month: 2, day: 26 }

// Returns whether the rules let `user_id` make this edit, starting from a State in which Ann has
// reviewed Mill Lane, and nobody has reviewed Ash Farm. Her review "1" is difficult, and
// "easy" and "aside" are easy. The last has been set aside. The run "north" goes to Dock Street.
// Whatever the edit adds is counted.
fn is_allowed(user_id: Str, role: Role = :driver, make_edit: fn(edit State)) -> Bool {
  var before = State {}
  before.names.insert("ann", "Ann")
  before.yards.insert("mill", yard_named("Mill Lane"))
  before.yards.insert("ash", yard_named("Ash Farm"))
  before.reviews.insert("1", Private("ann", mill_review()))
  before.reviews.insert("easy", Private("ann", easy_review(none)))
  before.reviews.insert("aside", Private("ann", easy_review("Feet")))
  before.yards.insert("dock", yard_named("Dock Street"))
  before.runs.insert("north", run_to("dock").to_row())
  var after = copy before
  make_edit(edit after)
  today = (Text(user_id), visited_on)
  if after.reviews.size() > before.reviews.size() { after.reviews_added.put(today, 1) }
  if after.yards.size() > before.yards.size() { after.yards_added.put(today, 1) }
  if after.runs.size() > before.runs.size() { after.runs_added.put(today, 1) }
  passes_rules(before, after, user_id, role)
}

fn passes_rules(before: State, after: State, user_id: Str, role: Role) -> Bool {
  var tx = saved_state.fake_tx(user_id, visited_on.start_of_day(), role.rank())
  saved_state.run_rules(before, after, edit tx)
  tx.broken_rule is none
}

// The same for an edit that's about someone else's account, and is given its id.
fn is_allowed_on_account(
  role: Role,
  is_invited: Bool,
  make_edit: fn(edit State, edit saved_state.Tx, Str) fails error.Error,
) -> Bool {
  with saved_state.Store = database.open_in("data", store_options) {
    var after = State {}, tx = saved_state.fake_tx("dee", visited_on.start_of_day(), role.rank())
    password = if is_invited {
      members.no_password()
    } else {
      members.hash_password("a-password", database)
    }

    member = members.add_account(edit tx, "cy@example.com", password, database)
    make_edit(edit after, edit tx, member.id)
    saved_state.run_rules(State {}, after, edit tx)
    tx.broken_rule is none
  }
}

fn mill_review() -> Review {
  visit = Visit { length: 15, light: :dark, rating: :difficult, day: visited_on }
  Review { yard_id: "mill", yard_name: "Mill Lane", yard_address: "", visit }
}

fn easy_review(set_aside: Reason?) -> Review {
  Review { ..mill_review(), visit: Visit { ..mill_review().visit, rating: :easy }, set_aside }
}

fn yard_named(name: YardName) -> Yard { Yard { name, address: "", notes: "" } }

fn run_to(yard_id: Str) -> Run {
  drops: plan.Drops = [plan.Drop { yard_id, light: :dark }]
  Run { plan: Plan { name: "North", day: visited_on, length: 16.5, driver_id: "ann", drops } }
}

test "only staff can set someone else's name" {
  expect is_allowed("cy", current => current.names.put("cy", "Cy"))
  expect not is_allowed("bo", current => current.names.put("cy", "Cy"))
  expect is_allowed("bo", :dispatcher, current => current.names.put("cy", "Cy"))
}

test "staff only name someone who hasn't yet accepted an invitation" {
  is_invited = each(true, false)
  expect is_allowed_on_account(
    :admin,
    is_invited,
    (edit current, _, id) => current.names.put(id, "Bo"),
  ) == is_invited
}

test "a dispatcher can make a driver, and other roles take an admin" {
  (giver, given) = (each(Role.all), each(Role.all))
  is_given = is_allowed_on_account(giver, false, (_, edit tx, id) => {
    members.set_role(edit tx, id, given.rank(), members.allowed_by_app(), database)
  })

  expect is_given == (giver is :admin or (giver is :dispatcher and given is :driver))
}

test "the name on a review never changes" {
  (user_id, role) = each(("ann", Role.driver), ("dee", Role.dispatcher), ("dee", Role.admin))
  expect not is_allowed(user_id, role, current => current.names.put("ann", "Bo"))
  expect not is_allowed(user_id, role, current => current.names.remove("ann"))
}

test "only staff can edit or remove a yard" {
  expect is_allowed("ann", current => current.yards.put("quay", yard_named("Quay")))
  expect not is_allowed("ann", current => rename_mill(edit current, "Quay"))
  expect not is_allowed("ann", current => current.yards.remove("ash"))
  expect is_allowed("ann", :dispatcher, current => current.yards.remove("ash"))
}

test "nobody adds a yard until they're let in" {
  expect not is_allowed("mal", :waiting, current => current.yards.put("quay", yard_named("Quay")))
}

test "a yard isn't given another's name" {
  twin = yard_named("mill  LANE")
  expect is_allowed("dee", :admin, current => rename_mill(edit current, twin.name))
  expect not is_allowed("dee", :admin, current => current.yards.put(each("ash", "new"), twin))
}

// Ann's three reviews all have earlier ids than this.
const newest_review = "z"

fn rename_mill(edit current: State, name: YardName) {
  current.former_names.put(("mill", "Mill Lane"), newest_review)
  current.yards.put("mill", yard_named(name))
}

test "a name stays with the yard that was reviewed under it" {
  expect is_allowed("dee", :admin, current => rename_mill(edit current, "Closed"))

  // It was renamed by a release that kept no record of that.
  var before = State {}
  before.yards.insert("mill", yard_named("Closed"))
  before.reviews.insert("1", Private("ann", mill_review()))
  expect may_give(before, "mill", "mill lane")
    and not may_give(before, each("ash", "new"), "mill lane")

  expect is_allowed("dee", :admin, current => {
    current.yards.put("ash", yard_named("Closed"))
    current.yards.put("new", yard_named("Ash Farm"))
  })
}

// Returns whether a yard may be given this name, once "ash" has been listed too. Any other id but
// "mill" is a new yard's.
fn may_give(saved: State, id: Str, name: YardName) -> Bool {
  var before = copy saved
  before.yards.insert("ash", yard_named("Ash Farm"))
  var after = copy before
  if before.yards.get(id) is some(was) {
    after.former_names.put((id, was.name), newest_review)
  } else {
    after.yards_added.put(("dee", visited_on), 1)
  }

  after.yards.put(id, yard_named(name))
  passes_rules(before, after, "dee", :admin)
}

test "a reviewed yard's name is recorded as it's given up" {
  newest: Text? = each(none, "aside", "easy")
  is_saved = is_allowed("dee", :admin, current => {
    current.yards.put("mill", yard_named("Closed"))
    if newest is some(id) { current.former_names.put(("mill", "Mill Lane"), id) }
  })

  expect is_saved == (newest == "easy")
}

// A yard that has the review "2", and gave up the name "Kiln" when its newest was this one.
fn once_kiln(newest: Str) -> State {
  var saved = State {}
  saved.yards.insert("mill", yard_named("Mill Lane"))
  saved.reviews.insert("2", Private("ann", mill_review()))
  saved.former_names.insert(("mill", "Kiln"), newest)
  saved
}

test "a former name lasts as long as any review from before it" {
  was = each("1", "3")
  now: Text? = each(none, "1", "2")
  var after = once_kiln(now else was)
  if now is none { after.former_names.remove(("mill", "Kiln")) }
  expect passes_rules(once_kiln(was), after, "dee", :admin) == (was == "1" or now == "2")
}

test "a yard isn't given a former name that another keeps" {
  (newest, id) = (each("1", "2", "3"), each("mill", "ash", "new"))
  expect may_give(once_kiln(newest), id, "KILN") == (id == "mill" or newest == "1")
}

test "only staff can change the fleet" {
  artic = Tanker { name: "Artic", length: 16.5 }
  expect not is_allowed("ann", current => current.tankers.put("1", artic))
  expect is_allowed("dee", :dispatcher, current => current.tankers.put("1", artic))
}

test "only its author can write, edit or remove a review" {
  edited = Review { ..mill_review(), is_edited: true }
  expect is_allowed("ann", current => current.reviews.put(each("1", "2"), Private("ann", edited)))
  expect is_allowed("ann", current => current.reviews.remove("1"))
  expect not is_allowed("bo", current => current.reviews.put("2", Private("ann", edited)))
  expect not is_allowed(
    "bo",
    current => current.reviews.put("1", Private(each("ann", "bo"), edited)),
  )
  expect not is_allowed("bo", current => current.reviews.remove("1"))
}

test "only drivers can write, edit or remove reviews" {
  role = each(Role.waiting, Role.dispatcher, Role.admin)
  edited = Private("ann", Review { ..mill_review(), is_edited: true })
  expect not is_allowed("ann", role, current => current.reviews.put(each("1", "2"), edited))
  expect not is_allowed("ann", role, current => current.reviews.remove("1"))
}

test "only an admin sets a review aside or restores it" {
  (user_id, role) = (each("ann", "bo"), each(Role.all))
  (id, review) = each(("easy", easy_review("Feet")), ("aside", easy_review(none)))
  expect is_allowed(user_id, role, current => current.reviews.put(id, Private("ann", review)))
    == (role is :admin)
}

test "an admin changes nothing else as they set a review aside" {
  aside = easy_review("Feet")
  changed = each(
    Private("bo", aside),
    Private("ann", Review { ..aside, is_edited: true }),
    Private("ann", Review { ..aside, visit: Visit { ..aside.visit, note: "Wrong" } }),
  )
  expect not is_allowed("dee", :admin, current => current.reviews.put("easy", changed))
  expect not is_allowed("dee", :admin, current => current.reviews.put("1", Private("ann", aside)))
}

test "only a new length, light or rating counts afresh" {
  set_aside: Reason? = each(none, "Feet", "Another reason")
  var corrected = Review { ..easy_review(set_aside), is_edited: true }
  corrected.visit.note = "Roomy"
  expect is_allowed("ann", current => current.reviews.put("aside", Private("ann", corrected)))
    == (set_aside == "Feet")

  corrected.visit.length = 14
  id = each("aside", "easy", "new")
  expect is_allowed("ann", current => current.reviews.put(id, Private("ann", corrected)))
    == (set_aside is none)
}

test "a review keeps the yard that it was about" {
  misplaced = each(
    Review { ..mill_review(), yard_id: "ash" },
    Review { ..mill_review(), yard_id: "nowhere" },
    Review { ..mill_review(), yard_name: "Ash Farm" },
    Review { ..mill_review(), yard_address: "2 Ash Road" },
  )
  id = each("1", "2")
  expect not is_allowed("ann", current => current.reviews.put(id, Private("ann", misplaced)))
}

test "a review that has been changed is marked as edited" {
  var corrected = mill_review()
  corrected.visit.rating = :easy
  expect not is_allowed("ann", current => current.reviews.put("1", Private("ann", corrected)))
  corrected.is_edited = true
  expect is_allowed("ann", current => current.reviews.put("1", Private("ann", corrected)))
}

test "nobody reviews a visit that hasn't happened" {
  var early = mill_review()
  early.visit.day = time.Date { year: 2027, month: 2, day: 27 }
  expect not is_allowed(
    "ann",
    current => current.reviews.put(each("1", "2"), Private("ann", early)),
  )
}

test "no review is written with a date before 2000" {
  var dated = Review { ..mill_review(), is_edited: true }
  dated.visit.day = time.Date { year: each(1999, 2000), month: 12, day: 31 }
  id = each("1", "2")
  expect is_allowed("ann", current => current.reviews.put(id, Private("ann", dated)))
    == (dated.visit.day.year == 2000)
}

test "only staff can plan or change a run" {
  (role, id) = (each(Role.all), each("north", "new"))
  is_staff = role is :dispatcher | :admin
  expect is_allowed("ann", role, current => current.runs.put(id, run_to("ash").to_row()))
    == is_staff
  expect is_allowed("ann", role, current => current.runs.remove("north")) == is_staff
}

test "nothing done to a run changes a review" {
  expect not is_allowed("dee", :admin, current => {
    current.runs.remove("north")
    current.reviews.put("easy", Private("ann", easy_review("Feet")))
  })
}

test "a run only goes to yards that are listed" {
  lost = run_to("nowhere").to_row()
  expect not is_allowed("dee", :admin, current => current.runs.put(each("north", "new"), lost))
}

fn approved_by(user_id: Str) -> Run {
  approval = Approval { id: "1", by: user_id, reason: none, verdicts: [:easy], warnings: Set() }
  Run { ..run_to("dock"), approval }
}

test "an approval is in its approver's own name, and a new run has none" {
  (id, approver) = (each("north", "new"), each("dee", "eve"))
  expect is_allowed("dee", :admin, current => current.runs.put(id, approved_by(approver).to_row()))
    == (id == "north" and approver == "dee")
}

test "an approval outlasts a new name, but not a new length or drops" {
  was = approved_by(each("dee", "eve"))
  var before = State {}
  for id in ["dock", "ash"] { before.yards.insert(id, yard_named(id)) }
  before.runs.insert("north", was.to_row())
  (plan, is_kept) = each(
    (Plan { ..was.plan, name: "South" }, true),
    (Plan { ..was.plan, length: 10 }, false),
    (run_to("ash").plan, false),
  )
  var after = copy before
  after.runs.put("north", Run { ..was, plan }.to_row())
  expect passes_rules(before, after, "dee", :dispatcher) == is_kept
}

test "adding runs changes none that's already there" {
  (is_added, is_removed) = (each(false, true), each(false, true))
  is_saved = is_allowed("dee", :admin, current => {
    if is_removed {
      current.runs.remove("north")
    } else {
      current.runs.put("north", run_to("ash").to_row())
    }

    if is_added { current.runs.insert("new", run_to("dock").to_row()) }
  })

  expect is_saved == not is_added
}

// Returns whether Dee's change may take her count of runs for today from `was` to `now`.
fn may_count_runs(added: Int, was: Int, now: Int) -> Bool {
  var before = State {}
  before.yards.insert("dock", yard_named("Dock Street"))
  before.runs_added.insert(("dee", visited_on), was)
  var after = copy before
  for number in 0..added { after.runs.insert("run {number}", run_to("dock").to_row()) }
  after.runs_added.put(("dee", visited_on), now)
  passes_rules(before, after, "dee", :dispatcher)
}

test "a run counts once, up to 500 a day" {
  (added, now) = (each(0..=3), each(6..=11))
  expect may_count_runs(added, 7, now) == (now == 7 + added)
  expect may_count_runs(1, 499, 500) and not may_count_runs(1, 500, 501)
  expect may_count_runs(12, 488, 500) and not may_count_runs(12, 489, 501)
}

// Returns whether Ann's change may take her count for today from `was` to `now`.
fn may_count(is_yard: Bool, is_added: Bool, was: Int, now: Int) -> Bool {
  var before = State {}
  before.yards.insert("mill", yard_named("Mill Lane"))
  before.yards_added.insert(("ann", visited_on), was)
  before.reviews_added.insert(("ann", visited_on), was)
  var after = copy before
  if is_yard {
    if is_added { after.yards.insert("ash", yard_named("Ash Farm")) }
    after.yards_added.put(("ann", visited_on), now)
  } else {
    if is_added { after.reviews.insert("1", Private("ann", mill_review())) }
    after.reviews_added.put(("ann", visited_on), now)
  }

  passes_rules(before, after, "ann", :driver)
}

test "what's added counts once, and is never given back" {
  (is_yard, is_added, now) = (each(false, true), each(false, true), each(6..=9))
  expect may_count(is_yard, is_added, 7, now) == (now == if is_added { 8 } else { 7 })
  expect not is_allowed("ann", current => current.reviews_added.put(("bo", visited_on), 1))
}

test "no account adds more than its day's limit" {
  (is_yard, limit) = each((false, 100), (true, 500))
  expect may_count(is_yard, true, limit - 1, limit)
    and not may_count(is_yard, true, limit, limit + 1)
}

test "a yard that has reviews isn't removed" {
  expect not is_allowed("dee", :admin, current => current.yards.remove("mill"))
}

test "a yard that's on a run isn't removed" {
  expect not is_allowed("dee", :admin, current => current.yards.remove("dock"))
}
