// The rules that every change has to pass, by subject. They restate what the mutations do, so that
// each checks the other. Don't have them call the mutations' code.
part of state

fn is_by_staff(tx: saved_state.Tx) -> Bool { tx.role >= Role.dispatcher.rank() }

// What's in a private row. A claim in main.stet stops any code but the rules from calling this.
fn opened<T>(row: Private<T>) -> read T {
  from row

  row.read(private_rows.read_as(row.owner)) else panic("its owner can read it")
}

// ## People

fn rules_for_people(before: State, after: State, edit tx: saved_state.Tx) {
  State { names, reviews, .. } = after
  is_staff = is_by_staff(tx)

  only_own_name = names.all_changes(before.names, (member_id, _, _) => member_id == tx.user_id)
  kept_names = tx.keeps_rule("only staff can set someone else's name", only_own_name or is_staff)
  proved require kept_names

  // Otherwise a dispatcher could choose whose name a driver's next review appears in.
  only_invitees = names.all_changes(before.names, (member_id, _, _) => {
    member_id == tx.user_id or tx.members.get(member_id)?.invited != false
  })

  tx.guard_rule("staff only name someone who hasn't yet accepted an invitation", only_invitees)

  // A review is shown with its driver's name from this table.
  has_no_reviews = names.all_changes(before.names, (member_id, _, _) => {
    reviews.count_by(it => it.driver, member_id) == 0
  })

  kept_bylines = tx.keeps_rule("the name on a review never changes", has_no_reviews)
  proved require kept_bylines

  // A dispatcher who could make an admin could do all that an admin can.
  may_give_roles = tx.role >= Role.admin.rank()
    or tx.members.new_roles().all(given => is_staff and given.role == Role.driver.rank())
  tx.guard_rule("a dispatcher can make a driver, and other roles take an admin", may_give_roles)
}

// ## Yards and the fleet

// yard_names.stet has the rules for their names.
fn rules_for_yards(before: State, after: State, edit tx: saved_state.Tx) {
  yards = after.yards
  yards_are_only_added = yards.all_old_rows(before.yards, _ => false)
  kept_yards =
    tx.keeps_rule("only staff can edit or remove a yard", yards_are_only_added or is_by_staff(tx))
  proved require kept_yards

  added_by_insider = yards.all_changes(before.yards, (_, _, _) => tx.role >= Role.driver.rank())
  kept_insiders = tx.keeps_rule("nobody adds a yard until they're let in", added_by_insider)
  proved require kept_insiders
}

fn rules_for_fleet(before: State, after: State, edit tx: saved_state.Tx) {
  fleet_is_same = after.tankers.all_changes(before.tankers, (_, _, _) => false)
  kept_fleet = tx.keeps_rule("only staff can change the fleet", fleet_is_same or is_by_staff(tx))
  proved require kept_fleet
}

// ## Reviews

// Whether a change does no more to a review than set it aside or restore it.
fn says_the_same(old_row: Private<Review>?, new_row: Private<Review>?) -> Bool {
  (some(was), some(row)) = (old_row, new_row) else return false
  was.owner == row.owner and opened(was).as_written() == opened(row).as_written()
}

fn rules_for_who_reviews(before: State, after: State, edit tx: saved_state.Tx) {
  reviews = after.reviews
  only_own_reviews = reviews.all_changes(before.reviews, (_, old_row, new_row) => {
    says_the_same(old_row, new_row)
      or ((old_row is none or old_row?.owner == tx.user_id)
        and (new_row is none or new_row?.owner == tx.user_id))
  })

  kept_own_reviews =
    tx.keeps_rule("only its author can write, edit or remove a review", only_own_reviews)
  proved require kept_own_reviews

  only_drivers = reviews.all_changes(before.reviews, (_, old_row, new_row) => {
    says_the_same(old_row, new_row) or tx.role == Role.driver.rank()
  })

  kept_drivers = tx.keeps_rule("only drivers can write, edit or remove reviews", only_drivers)
  proved require kept_drivers

  only_admins = reviews.all_changes(before.reviews, (_, old_row, new_row) => {
    not says_the_same(old_row, new_row) or tx.role == Role.admin.rank()
  })

  kept_admins = tx.keeps_rule("only an admin sets a review aside or restores it", only_admins)
  proved require kept_admins

  if not tx.skips_proof {
    // People act on one review at a time, and mustn't lose another by it.
    proved require every one: Text {
      every other: Text {
        one == other
          or reviews.row(one) == before.reviews.row(one)
          or reviews.row(other) == before.reviews.row(other)
      }
    }
  }
}

// Whether `rule` is true of each review that a change writes or corrects. It's given the review as
// it was, or none if it's new, and then as it is.
fn all_written(before: State, after: State, rule: fn(Review?, Review) -> Bool) -> Bool {
  after.reviews.all_changes(before.reviews, (_, old_row, new_row) => {
    row = new_row else return true
    says_the_same(old_row, new_row) or rule(old_row.map(it => opened(it)), opened(row))
  })
}

fn rules_for_what_reviews_say(before: State, after: State, edit tx: saved_state.Tx) {
  // Otherwise a driver could restore their own review by rewording its note.
  stays_aside = all_written(before, after, (earlier, review) => {
    was = earlier else return review.set_aside is none
    is_reworded =
      was.visit.trip() == review.visit.trip() and was.visit.rating == review.visit.rating
    review.set_aside == if is_reworded { was.set_aside } else { none }
  })

  kept_aside = tx.keeps_rule("only a new length, light or rating counts afresh", stays_aside)
  proved require kept_aside

  names_its_yard = all_written(before, after, (earlier, review) => {
    if earlier is some(was) {
      was.yard_id == review.yard_id
        and was.yard_name == review.yard_name
        and was.yard_address == review.yard_address
    } else {
      after.yards.get(review.yard_id) is some(yard)
        and yard.name == review.yard_name
        and yard.address == review.yard_address
    }
  })

  kept_its_yard = tx.keeps_rule("a review keeps the yard that it was about", names_its_yard)
  proved require kept_its_yard

  has_happened = all_written(before, after, (_, review) => review.visit.day <= latest_date(tx.now))
  kept_past = tx.keeps_rule("nobody reviews a visit that hasn't happened", has_happened)
  proved require kept_past

  // This isn't in Visit's type, since rows that were saved with such dates still have to open.
  is_recent = all_written(before, after, (_, review) => review.visit.day.year >= 2000)
  kept_recent = tx.keeps_rule("no review is written with a date before 2000", is_recent)
  proved require kept_recent

  shows_edits = all_written(before, after, (earlier, review) => earlier is none or review.is_edited)
  kept_marks = tx.keeps_rule("a review that has been changed is marked as edited", shows_edits)
  proved require kept_marks
}

// ## Runs

fn rules_for_runs(before: State, after: State, edit tx: saved_state.Tx) {
  State { yards, reviews, runs, .. } = after
  runs_are_same = runs.all_changes(before.runs, (_, _, _) => false)
  kept_runs = tx.keeps_rule("only staff can plan or change a run", runs_are_same or is_by_staff(tx))
  proved require kept_runs

  reviews_are_same = reviews.all_changes(before.reviews, (_, _, _) => false)
  kept_apart =
    tx.keeps_rule("nothing done to a run changes a review", runs_are_same or reviews_are_same)
  proved require kept_apart

  has_listed_yards = runs.all_changes(before.runs, (_, _, new_row) => {
    row = new_row else return true
    opened(row).plan.drops.all(drop => yards.has(drop.yard_id))
  })

  kept_listed = tx.keeps_rule("a run only goes to yards that are listed", has_listed_yards)
  proved require kept_listed

  // Otherwise a run could show "Approved" for trips that its approver never saw.
  is_as_approved = runs.all_changes(before.runs, (_, old_row, new_row) => {
    run = opened(new_row else return true)
    approval = run.approval else return true
    was = opened(old_row else return false)
    was.plan.length == run.plan.length
      and was.plan.drops == run.plan.drops
      and (was.approval == approval or approval.by == tx.user_id)
  })

  kept_approvals =
    tx.keeps_rule("an approval is its approver's, for one length and drops", is_as_approved)
  proved require kept_approvals

  // So the table grows by as many as are added, which is how they're counted below.
  adds_run = not runs.all_changes(before.runs, (_, old_row, _) => old_row is not none)
  only_adds = not adds_run or runs.all_old_rows(before.runs, _ => false)
  kept_others = tx.keeps_rule("adding runs changes none that's already there", only_adds)
  proved require kept_others
}

// ## Daily counts

// Whether today's count has gone up by just as many as were added, and no other has moved.
fn is_counted(
  before: DailyCounts,
  after: DailyCounts,
  today: (Text, time.Date),
  added: Int,
) -> Bool {
  after.all_changes(before, (key, _, _) => added > 0 and key == today)
    and i128(after.get(today) else 0) == i128(before.get(today) else 0) + i128(added)
}

fn rules_for_counts(before: State, after: State, edit tx: saved_state.Tx) {
  State { yards, reviews, runs, yards_added, reviews_added, runs_added, .. } = after
  today = (copy tx.user_id, time.date(tx.now))
  adds_review = not reviews.all_changes(before.reviews, (_, old_row, _) => old_row is not none)
  adds_yard = not yards.all_changes(before.yards, (_, old_yard, _) => old_yard is not none)
  new_runs = max(Int(runs.size()) - before.runs.size(), 0)
  counts_once = is_counted(before.reviews_added, reviews_added, today, Int(adds_review))
    and is_counted(before.yards_added, yards_added, today, Int(adds_yard))
    and is_counted(before.runs_added, runs_added, today, new_runs)
  kept_counts = tx.keeps_rule("what's added counts once, and is never given back", counts_once)
  proved require kept_counts

  is_within_limits = reviews_added.all_new_values(before.reviews_added, it => it, it => it <= 100)
    and yards_added.all_new_values(before.yards_added, it => it, it => it <= 500)
    and runs_added.all_new_values(before.runs_added, it => it, it => it <= 500)
  kept_limits = tx.keeps_rule("no account adds more than its day's limit", is_within_limits)
  proved require kept_limits

  if not tx.skips_proof {
    // Two yards that were added together would count as one.
    proved require every one: Text {
      every other: Text {
        one == other
          or not (yards.row(one) is not none and before.yards.row(one) is none)
          or not (yards.row(other) is not none and before.yards.row(other) is none)
      }
    }
  }
}
