import tasks
import server/scenarios { kill, start, wait }
import ./account { joined, signed_in }
import ./firm { Firm, delete_run, drop, march, set_up_firm }
import ./main { play }
import ./reviews { reviews_seen_by }
import ./yards
import ./people

with scenarios

test "a run is saved as it was planned, and deleting it leaves the reviews alone" {
  play(() => {
    firm = set_up_firm()
    reviewed = reviews_seen_by(firm.dee)
    firm.edit_north(plan => plan.drops = [drop(firm.farm, :dark), drop(firm.mill, :daylight)])
    kill()
    start([])
    expect firm.north_plan() == Plan {
      name: "North",
      day: march(2),
      length: 16.5,
      driver_id: firm.ann_id,
      drops: [drop(firm.farm, :dark), drop(firm.mill, :daylight)],
    }

    delete_run(signed_in("admin"), firm.north)
    expect firm.north_plan() fails e and e.kind is :not_found
    expect reviews_seen_by(firm.dee) == reviewed
  })
}

// The types of a Plan wouldn't let a test make most of these, so this writes the call by hand.
fn status_of_adding(
  firm: Firm,
  name: Str = "South",
  day: Str = "2027-03-02",
  length: Str = "16.5",
  drops: Int = 1,
) -> Int {
  listed = List.filled(drops, `{"yard_id":"` + firm.farm + `","light":"dark"}`).join(",")
  fields = `"name":"` + name + `","day":"` + day + `","length":` + length
  firm.dee.post("/_calls/runs/add", `{"plan":{` + fields + `,"drops":[` + listed + "]}}").status()
}

test "a run's name, date, length and drops are accepted just within their limits" {
  play(() => {
    firm = set_up_firm()
    expect [0, 1, 20, 21].map(it => status_of_adding(firm, drops: it)) == [400, 200, 200, 400]
    expect ["3.99", "4", "60", "60.01"].map(it => status_of_adding(firm, length: it))
      == [400, 200, 200, 400]
    days = ["1999-12-31", "2000-01-01", "2099-12-31", "2100-01-01"]
    expect days.map(it => status_of_adding(firm, day: it)) == [400, 200, 200, 400]
    names = [Text(" "), "N", "é".repeat(80), "e".repeat(81)]
    expect names.map(it => status_of_adding(firm, name: it)) == [400, 200, 200, 400]
  })
}

test "only an enabled driver can be chosen, though a run can keep one who has gone" {
  play(() => {
    firm = set_up_firm()
    firm.dee.send(Server.people.set_disabled(firm.ann_id, true))
    firm.edit_north(plan => plan.name = "Far North")
    firm.edit_north(plan => plan.driver_id = firm.bo_id)
    for driver_id in [copy firm.ann_id, copy firm.dee_id, "nobody"] {
      adding = Server.runs.add(Plan { ..firm.north_plan(), driver_id })
      expect firm.dee.send(adding) fails e and e.field == "driver_id"
      expect firm.edit_north(plan => plan.driver_id = driver_id) fails e and e.field == "driver_id"
    }
  })
}

test "a yard on a run can't be removed, and one that's removed can't be put on a run" {
  play(() => {
    firm = set_up_firm()
    drops = List.filled(20, drop(firm.farm, :daylight))
    south = Plan { ..firm.north_plan(), driver_id: none, drops }
    id = firm.dee.send(Server.runs.add(south))
    removing = Server.yards.remove(Seen.of(firm.dee.send(Server.yards.one(firm.farm))))
    expect firm.dee.send(removing) fails e
      and e.message == "This yard is on a run, so it can't be removed."

    delete_run(firm.dee, id)
    firm.dee.send(removing)
    expect firm.dee.send(Server.runs.add(south)) fails e
      and e.message == "The yard of drop 1 isn't on the list."
    expect firm.edit_north(plan => plan.drops = drops) fails e and e.kind is :invalid
  })
}

test "a driver reads only their own runs, and changes none" {
  play(() => {
    firm = set_up_firm()
    north = firm.ann.send(Server.runs.one(firm.north))
    expect firm.bo.post_call(Server.runs.one(firm.north)).body
      == firm.bo.post_call(Server.runs.one("none")).body
    expect firm.bo.send(Server.runs.one(firm.north)) fails e and e.kind is :not_found
    expect joined("mal").send(Server.runs.one(firm.north)) fails e and e.kind is :forbidden

    renaming = Edit.of(north.plan, Plan { ..north.plan, name: "Mine" })
    expect firm.ann.post_call(Server.runs.add(north.plan)).status() == 403
    expect firm.ann.post_call(Server.runs.update(north.id, renaming)).status() == 403
    expect firm.ann.post_call(Server.runs.remove(Seen.of(north))).status() == 403
  })
}

test "of two edits and a deletion that are made at once, just one is saved" {
  play(() => {
    (firm, admin) = (set_up_firm(), signed_in("admin"))
    north = firm.dee.send(Server.runs.one(firm.north))
    plans = [Plan { ..north.plan, name: "Far North" }, Plan { ..north.plan, length: 13.6 }]
    replies = simulate(only: [], () => tasks.map_index(3, i => if i < 2 {
      firm.dee.post_call(Server.runs.update(north.id, Edit.of(north.plan, plans[i])))
    } else {
      admin.post_call(Server.runs.remove(Seen.of(north)))
    }))

    expect replies.count(reply => reply.status() == 200) == 1
    for i, plan in plans {
      if replies[i].status() == 200 { expect firm.north_plan() == plan }
    }
  })
}

test "an account's 500th run of a UTC day is saved, and its 501st isn't, even after a deletion" {
  set_time_limit(2m)
  play(() => {
    firm = set_up_firm()
    adding = Server.runs.add(firm.north_plan())
    for _ in 2..500 { _ = firm.dee.send(adding) }
    replies = tasks.map_index(3, _ => firm.dee.post_call(adding))
    expect replies.map(reply => reply.status()).sorted() == [200, 400, 400]

    delete_run(firm.dee, firm.north)
    expect firm.dee.send(adding) fails e
      and e.message
        == "You've reached the limit of 500 runs a day. You can add more after midnight UTC."
    expect signed_in("admin").send(adding) succeeds
    wait(15h)
    expect firm.dee.send(adding) succeeds
  })
}
