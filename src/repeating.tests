// Repeating a run weekly, on the server.
import calls { Edit, Seen }
import tasks
import server/scenarios { TestClient, kill, start, wait }
import ../share/plan { Plan }
import ../share/weekly { Weekly, Weeks }
import ./account { signed_in }
import ./firm { Firm, approve_run, delete_run, march, repeat_run, set_up_firm }
import ./main { play }
import ./people
import ./run_answers { Line }
import ./run_lists
import ./runs

with scenarios

fn coming(firm: Firm) -> List<Line> { firm.dee.send(Server.run_lists.coming(march(1))) }

fn from_march_9(weeks: Weeks) -> Weekly { Weekly { first_day: march(9), weeks } }

fn Firm.north_as_seen(self) -> Seen<runs.Run> { Seen.of(@dee.send(Server.runs.one(@north))) }

test "each copy has the run's plan and its own date, but not its approval" {
  play(() => {
    firm = set_up_firm()
    seen = firm.north_as_seen()
    approve_run(firm.dee, firm.north)
    before = firm.north_report()
    ids = signed_in("admin").send(Server.runs.repeat(seen, from_march_9(4)))
    kill()
    start([])
    copies = ids.map(id => firm.ann.send(Server.run_answers.one(id)))
    expect copies.map(it => it.plan)
      == [9, 16, 23, 30].map(day => Plan { ..before.plan, day: march(day) })
    expect copies.all(it => it.line.verdict is :easy and it.line.status is :not_approved)
    expect firm.north_report() == before and coming(firm).size == 5
  })
}

test "each copy is a run of its own" {
  play(() => {
    firm = set_up_firm()
    ids = repeat_run(firm.dee, firm.north, march(9), 3)
    was = firm.dee.send(Server.runs.one(ids[1])).plan
    _ = firm.dee.send(Server.runs.update(ids[1], Edit.of(was, Plan { ..was, length: 13.6 })))
    approve_run(firm.dee, ids[2])
    delete_run(firm.dee, firm.north)
    expect coming(firm).map(it => (it.day.day, it.length, it.status is :approved(_, _)))
      == [(9, 16.5, false), (16, 13.6, false), (23, 16.5, true)]
  })
}

// The types of a Weekly wouldn't let a test make some of these, so this writes the call by hand.
fn status_of_repeating(firm: Firm, first_day: Str, weeks: Str) -> Int {
  seen = firm.dee.post_call(Server.runs.one(firm.north)).body
  weekly = `{"first_day":"` + first_day + `","weeks":` + weeks + "}"
  firm.dee.post("/_calls/runs/repeat", `{"seen":` + seen + `,"weekly":` + weekly + "}").status()
}

test "a repeat is accepted just with 1 to 12 weeks, all in 2000 to 2099" {
  play(() => {
    firm = set_up_firm()
    expect ["0", "13", "1.5", "-1"].all(
      weeks => status_of_repeating(firm, "2027-03-09", weeks) == 400
    )
    expect ["1999-12-31", "2099-12-18", "9999-12-31"].all(
      day => status_of_repeating(firm, day, "3") == 400
    )
    expect coming(firm).size == 1

    expect status_of_repeating(firm, "2027-03-09", "12") == 200
    expect status_of_repeating(firm, "2099-12-17", "3") == 200
    expect coming(firm)[12..].map(it => "{it.day}")
      == ["2027-05-25", "2099-12-17", "2099-12-24", "2099-12-31"]
  })
}

test "a repeat is refused to a driver, and if the run has been edited or deleted" {
  play(() => {
    firm = set_up_firm()
    repeating = Server.runs.repeat(firm.north_as_seen(), from_march_9(2))
    expect firm.ann.send(repeating) fails e and e.kind is :forbidden
    firm.edit_north(plan => plan.day = march(3))
    expect firm.dee.send(repeating) fails e and e.code == "changed_elsewhere"
    expect coming(firm).size == 1
    delete_run(firm.dee, firm.north)
    expect firm.dee.send(repeating) fails e and e.kind is :not_found
    expect coming(firm).is_empty()
  })
}

test "a run isn't repeated with a driver who is no longer available" {
  is_disabled = each(true, false)
  play(() => {
    firm = set_up_firm()
    if is_disabled {
      firm.dee.send(Server.people.set_disabled(firm.ann_id, true))
    } else {
      signed_in("admin").send(Server.people.set_role(firm.ann_id, :dispatcher))
    }

    expect repeat_run(firm.dee, firm.north, march(9), 2) fails e
      and e.message == "This run's driver is no longer available. Give it another, or none, first."
    firm.edit_north(plan => plan.driver_id = none)
    _ = repeat_run(firm.dee, firm.north, march(9), 2)
    expect coming(firm).map(it => it.driver_id) == [none, none, none]
  })
}

test "each copy counts toward the day's 500 runs, and a repeat that would go over saves none" {
  set_time_limit(2m)
  play(() => {
    firm = set_up_firm()
    dozen = Server.runs.repeat(firm.north_as_seen(), from_march_9(12))
    for _ in 0..40 { _ = firm.dee.send(dozen) }
    replies = tasks.map_index(3, _ => firm.dee.post_call(dozen))
    expect replies.map(reply => reply.status()).sorted() == [200, 400, 400]
    expect repeat_run(firm.dee, firm.north, march(9), 8) fails e
      and e.message
        == "That would go over the limit of 500 runs a day. You can add 7 now, and more after midnight UTC."

    _ = repeat_run(firm.dee, firm.north, march(9), 7)
    expect firm.plan_run("South", march(2)) fails e and e.message.contains("reached the limit")
    expect coming(firm).size == 500
    wait(15h)
    expect firm.dee.send(dozen) succeeds
  })
}

test "a repeat saves all its copies or none, and once, even if the server crashes or its disk fails" {
  play(() => {
    firm = set_up_firm()
    repeating = Server.runs.repeat(firm.north_as_seen(), from_march_9(12))
    same_call = firm.dee.with_header("idempotency-key", "k1")
    _ = simulate(() => same_call.post_call(repeating))
    expect coming(firm).size is 1 | 13
    _ = same_call.send(repeating)
    expect coming(firm).size == 13
  })
}

test "a repeat that races an edit copies the run as it was seen, or saves nothing" {
  play(() => {
    (firm, admin) = (set_up_firm(), signed_in("admin"))
    (seen, was) = (firm.north_as_seen(), firm.north_plan())
    replies = simulate(only: [], () => tasks.map_index(2, i => if i == 0 {
      firm.dee.post_call(Server.runs.repeat(seen, from_march_9(2)))
    } else {
      admin.post_call(Server.runs.update(firm.north, Edit.of(was, Plan { ..was, name: "Far" })))
    }))

    expect coming(firm).map(it => it.name).join(" ")
      == if replies[0].status() == 200 { "Far North North" } else { "Far" }
  })
}
