// The firm that the tests of runs start with. A scene starts on 2027-03-01 at 09:00 UTC.
import calls { Edit, Seen }
import time
import server/scenarios { TestClient }
import ../share/fit { Light, visit }
import ../share/plan { Drop, Drops, Plan, RunDay, RunName }
import ../share/weekly { Weekly, Weeks }
import ./people { invited }
import ./reviews { Review, reviews_seen_by, write_review }
import ./yards { add_yard }
import ./state { Reason }
import ./approvals
import ./fleet
import ./run_answers { RunReport }
import ./runs

// Ann and Bo are drivers, and Dee is a dispatcher. The rest are ids.
pub data Firm {
  ann: TestClient,
  bo: TestClient,
  dee: TestClient,
  ann_id: Text,
  bo_id: Text,
  dee_id: Text,
  mill: Text,
  harbor: Text,
  quarry: Text,
  farm: Text,
  north: Text,
}

pub fn march(day: Int) -> RunDay { time.Date { year: 2027, month: 3, day } }

pub fn drop(yard_id: Str, light: Light) -> Drop { Drop { yard_id, light } }

pub fn set_up_firm() -> Firm {
  ((ann, ann_id), (bo, bo_id)) = (invited("Ann"), invited("Bo"))
  (dee, dee_id) = invited("Dee", :dispatcher)
  dee.send(Server.fleet.add("Rigid", 10))
  dee.send(Server.fleet.add("Short", 13.6))
  dee.send(Server.fleet.add("Artic", 16.5))
  (mill, harbor) = (add_yard(dee, "Mill Lane"), add_yard(dee, "Harbor Road"))
  (quarry, farm) = (add_yard(dee, "Quarry"), add_yard(dee, "New Farm"))
  _ = write_review(bo, mill, visit(:easy, 18, :dark))
  _ = write_review(bo, harbor, visit(:easy, 16.5, :daylight))
  _ = write_review(bo, harbor, visit(:easy, 13.6, :dark))
  _ = write_review(bo, quarry, visit(:easy, 10, :dark))
  _ = write_review(bo, quarry, visit(:difficult, 15, :daylight, note: "The gate is narrow."))
  drops: Drops = [drop(mill, :dark), drop(harbor, :daylight)]
  plan = Plan { name: "North", day: march(2), length: 16.5, driver_id: ann_id, drops }
  north = dee.send(Server.runs.add(plan))
  Firm { ann, bo, dee, ann_id, bo_id, dee_id, mill, harbor, quarry, farm, north }
}

pub fn Firm.north_plan(self) -> Plan { @dee.send(Server.runs.one(@north)).plan }

pub fn Firm.north_report(self) -> RunReport { @dee.send(Server.run_answers.one(@north)) }

// Bo's, which is easy.
pub fn Firm.review_of_mill(self) -> Review {
  reviews_seen_by(@bo).last_where(it => it.yard_id == @mill) else panic("it's been removed")
}

// Dee saves a change to North.
pub fn Firm.edit_north(self, change: fn(edit Plan)) {
  was = @north_plan()
  var now = copy was
  change(edit now)
  _ = @dee.send(Server.runs.update(@north, Edit.of(was, now)))
}

// Dee adds a drop in daylight, which Bo has warned is difficult at North's length.
pub fn Firm.add_quarry_to_north(self) {
  @edit_north(plan => plan.drops = plan.drops + [drop(@quarry, :daylight)])
}

// Dee plans a run to Harbor Road in daylight, at 16.5 m. Returns its id.
pub fn Firm.plan_run(self, name: RunName, day: RunDay, driver_id: Text? = none) -> Text {
  drops: Drops = [drop(@harbor, :daylight)]
  @dee.send(Server.runs.add(Plan { name, day, length: 16.5, driver_id, drops }))
}

pub fn delete_run(office: TestClient, id: Str) {
  office.send(Server.runs.remove(Seen.of(office.send(Server.runs.one(id)))))
}

// Repeats it as it is now, and returns the copies' ids.
pub fn repeat_run(office: TestClient, id: Str, first_day: time.Date, weeks: Weeks) -> List<Text> {
  seen = Seen.of(office.send(Server.runs.one(id)))
  office.send(Server.runs.repeat(seen, Weekly { first_day, weeks }))
}

// Approves it as it is now.
pub fn approve_run(office: TestClient, id: Str, reason: Reason? = none) {
  grounds = office.send(Server.approvals.briefing(id)).grounds
  office.send(Server.approvals.approve(Seen.of(grounds), reason))
}
