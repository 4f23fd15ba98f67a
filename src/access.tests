import server/access_test { Customer }
import server/request_search
import server/scenarios { TestClient, anonymous }
import server/two_worlds
import ../share/fit { visit }
import ../share/plan { Plan }
import ../share/weekly { Weekly }
import ./account { joined, signed_in }
import ./approvals { Grounds }
import ./firm { approve_run, delete_run, drop, march, repeat_run }
import ./main { play }
import ./moderation { restoring, setting_aside }
import ./people { dispatcher, driver, id_of, invited }
import ./reviews { posting, removal, rerating, reviews_seen_by, write_review }
import ./yards { add_yard }
import ./fleet
import ./runs
import ./run_lists

// This fails if a user can see or change what's another's, or use what's only for staff. It finds
// each export by itself. What the whole firm is meant to share is listed here.
test "each route keeps users apart" with scenarios {
  set_time_limit(5m)
  access_test.run(play, set_up_users, [
    :shared("/_calls/account/join"),
    :shared("/_calls/reset/*"),
    :shared("/_calls/yards/*"),
    :shared("/_calls/answers/*"),
    :shared("/_calls/fleet/list"),
    :shared("/_calls/reviews/add"),
    :shared("/_calls/reviews/newest"),
  ])
}

// The test above lets a `:shared` route send anything. This one plays a scene twice, changing only
// a secret, and fails if any route then sends an outsider something different.
test "only staff can tell what a member's email address is" with scenarios {
  set_time_limit(5m)
  two_worlds.run(play, worlds => {
    (admin, (bo, _)) = (signed_in("admin"), invited("bo"))
    _ = worlds.secretly_either(
      owner: admin,
      outsiders: [copy bo, anonymous()],
      () => admin.post_call(Server.people.invite("Ann", "ann@example.com", :driver)),
      () => admin.post_call(Server.people.invite("Ann", "amy@example.com", :driver)),
    )

    review = write_review(bo, add_yard(bo, "Mill Lane"), visit(:easy, 12, :dark))
    _ = bo.send(rerating(review, :easy))
    try_moderating(bo, review)
    try_planning(bo, review.yard_id)
    bo.send(removal(review))
    _ = bo.post_call(Server.fleet.add("Artic", 16.5))
  })
}

test "someone who hasn't been let in can't tell what's been reviewed" with scenarios {
  set_time_limit(5m)
  two_worlds.run(play, worlds => {
    (ann, mal) = (driver("ann"), joined("mal"))
    mill = add_yard(ann, "Mill Lane")
    review = write_review(ann, mill, visit(:easy, 12, :dark))
    adding = posting(ann, mill, visit(:difficult, 16.5, :dark, note: "Narrow gate"))
    _ = worlds.secretly(owner: ann, outsiders: [copy mal, anonymous()], () => ann.post_call(adding))

    // The test can't make these calls up by itself.
    _ = (mal.post_call(adding), mal.post_call(rerating(review, :difficult)))
    _ = (mal.post_call(removal(review)), mal.post_call(Server.fleet.add("Artic", 16.5)))
    try_moderating(mal, review)
    try_planning(mal, review.yard_id)
  })
}

// privacy.stet proves this of the exports that it lists, and this finds any others by itself.
test "someone who hasn't been let in can't tell that there's a yard or a tanker" with scenarios {
  set_time_limit(5m)
  is_yard = each(true, false)
  two_worlds.run(play, worlds => {
    (dee, ann, mal) = (dispatcher("dee"), driver("ann"), joined("mal"))
    review = write_review(ann, add_yard(ann, "Ash Farm"), visit(:easy, 12, :dark))
    adding_yard = Server.yards.add(yards.Details { name: "Mill Lane" })
    adding_tanker = Server.fleet.add("Artic", 16.5)
    _ = worlds.secretly(owner: dee, outsiders: [copy mal, anonymous()], () => if is_yard {
      dee.post_call(adding_yard)
    } else {
      dee.post_call(adding_tanker)
    })

    // Being told that a name is taken would give it away.
    _ = (mal.post_call(adding_yard), mal.post_call(adding_tanker))
    _ = mal.post_call(posting(ann, review.yard_id, review.visit))
    _ = (mal.post_call(rerating(review, :difficult)), mal.post_call(removal(review)))
    try_moderating(mal, review)
    try_planning(mal, review.yard_id)
  })
}

test "a driver can't tell that another has a run, or anything about it" with scenarios {
  set_time_limit(5m)
  day = each(fit.earliest_day, march(2))
  two_worlds.run(play, worlds => {
    (dee, ann_id, bo) = (dispatcher("dee"), invited("ann").1, driver("bo"))
    mill = add_yard(dee, "Mill Lane")
    review = write_review(bo, mill, visit(:easy, 12, :dark))
    adding = Server.runs.add(Plan { ..run_to(mill, "North", ann_id), day })
    _ = worlds.secretly(owner: dee, outsiders: [copy bo, anonymous()], () => dee.post_call(adding))

    _ = bo.post_call(Server.run_lists.coming(march(1)))
    _ = bo.post_call(Server.run_lists.earlier(march(1), none))
    _ = bo.post_call(Server.yards.remove(calls.Seen.of(bo.send(Server.yards.one(mill)))))
    _ = (bo.post_call(adding), bo.post_call(Server.fleet.add("Artic", 16.5)))
    _ = (bo.post_call(rerating(review, :difficult)), bo.post_call(removal(review)))
    try_moderating(bo, review)
    try_planning(bo, mill)
  })
}

fn try_planning(outsider: TestClient, yard_id: Str) {
  run = runs.Run { id: "1", plan: run_to(yard_id, "South", "nobody") }
  grounds = Grounds { id: run.id, plan: run.plan, approval_id: none, verdicts: [], warnings: Set() }
  _ = outsider.post_call(Server.runs.add(run.plan))
  _ = outsider.post_call(Server.runs.repeat(calls.Seen.of(run), Weekly {
    first_day: march(9),
    weeks: 2,
  }))

  _ = outsider.post_call(Server.runs.update(run.id, calls.Edit.of(run.plan, run.plan)))
  _ = outsider.post_call(Server.runs.remove(calls.Seen.of(run)))
  _ = outsider.post_call(Server.approvals.approve(calls.Seen.of(grounds), "Fine"))
}

fn try_moderating(outsider: TestClient, review: reviews.Review) {
  _ = (outsider.post_call(setting_aside(review, "Feet")), outsider.post_call(restoring(review)))
}

test "no request breaks a rule or panics" (seed: request_search.Seed) with scenarios {
  set_time_limit(5m)

  // The search can't find a password, a mailed code or an open invitation to send to these, so it
  // only sees them refuse. They each have a scene in which they work.
  never_saves: [Str] = [
    "POST /_calls/account/sign_in",
    "POST /_calls/reset/set_password",
    "POST /_calls/people/withdraw",
  ]

  request_search.run(play, seed, set_up_users, except: never_saves, requests: 300)
}

// What a role may use comes after `except`, so that a route that's added later is refused too.
const only_for_admins = """
  /_calls/moderation/* /_calls/people/* except /_calls/people/list /_calls/people/invite
  /_calls/people/withdraw /_calls/people/set_disabled /_calls/people/let_in
  """

const only_for_the_office = """
  /_calls/yards/* except /_calls/yards/list /_calls/yards/one /_calls/yards/add
  """

const only_for_planners =
  "/_calls/approvals/* /_calls/runs/* except /_calls/runs/one /_calls/runs/drivers"

const only_for_drivers = "/_calls/reviews/* except /_calls/reviews/newest"

const only_for_insiders = """
  /_calls/* except /_calls/account/* /_calls/reset/* /_calls/session /_calls/sign_out
  """

// This is called for each of two drivers, on one server. If the test can't make an export work, it
// prints a line to add here.
fn set_up_users(name: Str) -> Customer {
  (newcomer, signed_out, admin) = (joined(name), driver("old-{name}"), signed_in("admin"))
  admin.send(Server.people.let_in(id_of(admin, name)))
  new_password = Server.account.change_password("a-password", "another-password")
  user = newcomer.with_login(newcomer.post_call(new_password))
  expect signed_out.post("/_calls/sign_out", "").status() == 204
  (clerk, (leaver, leaver_id)) = (dispatcher("clerk-{name}"), invited("left-{name}", :dispatcher))
  admin.send(Server.people.set_disabled(leaver_id, true))
  waiting = joined("new-{name}")
  use_each_feature(user, admin, name)
  Customer {
    people: [copy user],
    staff: [copy admin, copy clerk],
    staff_only: [
      "/_calls/people/*", "/_calls/moderation/*", "/_calls/fleet/add", "/_calls/fleet/remove",
      "/_calls/runs/add", "/_calls/runs/repeat", "/_calls/runs/update", "/_calls/runs/remove",
      "/_calls/approvals/*",
    ],
    refused: [
      (signed_out, "/_calls/account/me"),
      (copy user, only_for_the_office),
      (copy user, only_for_planners),
      (copy clerk, only_for_admins),
      (clerk, only_for_drivers),
      (copy admin, only_for_drivers),
      (waiting, only_for_insiders),
      (leaver, only_for_insiders),
    ],
  }
}

// The tests copy these calls, which they couldn't make up.
fn use_each_feature(user: TestClient, admin: TestClient, name: Str) {
  admin.send(Server.people.invite("Guest", "guest-{name}@example.com", :driver))
  admin.send(Server.people.withdraw(id_of(admin, "guest-{name}")))
  admin.send(Server.fleet.add("Tanker of {name}", 16.5))
  spare = admin.send(Server.yards.one(add_yard(user, "Spare yard of {name}")))
  admin.send(Server.yards.remove(calls.Seen.of(spare)))

  yard_id = add_yard(user, "Yard of {name}")
  report = visit(:difficult, 16.5, :dark, note: "Said by {name}")
  user.send(removal(write_review(user, yard_id, report)))
  for rating in fit.Rating.all {
    _ = user.send(rerating(write_review(user, yard_id, report), rating))
  }

  mistaken = write_review(user, yard_id, visit(:easy, 54, :dark, note: "Said by {name}"))
  admin.send(setting_aside(mistaken, "Feet, says {name}"))
  admin.send(restoring(reviews_seen_by(admin)[0]))

  // Its yard has no warnings, since the search couldn't follow their fingerprints.
  planned = run_to(add_yard(user, "Drop of {name}"), "Run of {name}", id_of(admin, name))
  delete_run(admin, admin.send(Server.runs.add(planned)))
  _ = admin.send(Server.runs.add(Plan { ..planned, day: fit.earliest_day }))
  run_id = admin.send(Server.runs.add(planned))
  _ = admin.send(Server.runs.update(run_id, calls.Edit.of(planned, Plan { ..planned, length: 18 })))
  _ = repeat_run(admin, run_id, march(9), 2)
  approve_run(admin, run_id, "Fine, says {name}")
}

fn run_to(yard_id: Str, name: plan.RunName, driver_id: Str) -> Plan {
  Plan {
    name,
    day: march(2),
    length: 16.5,
    driver_id: Text(driver_id),
    drops: [drop(yard_id, :dark)],
  }
}
