// Plays generated steps on a run on the real server, and on a plain model, and compares the two.
// The model is written from NOTES.md. It keeps whole warnings where the server keeps
// fingerprints, so don't have it call the server's rules.
import calls { Edit, Seen }
import server/scenarios { kill, start }
import ../share/fit { Length, Light, Rating, Verdict, Visit, visit }
import ../share/plan { Drop, Plan }
import ./account { signed_in }
import ./firm { march }
import ./main { play }
import ./moderation { restoring, setting_aside }
import ./people { invited }
import ./reviews { Review, correcting, removal, reviews_seen_by, write_review }
import ./yards { add_yard }
import ./approvals { Briefing }
import ./run_answers { Line }
import ./run_lists
import ./runs

type Place = mill | ash

table Rig | length: Length {
  short   | 12
  long    | 12.01
}

data Made { rating: Rating, rig: Rig, light: Light, has_note: Bool }
data Route { rig: Rig, first: (Place, Light), second: (Place, Light)? }

// `look` opens the approval screen, and `confirm` approves what that showed, however long ago.
type Step =
  | write(Place, Made)
  | correct(pick: u8, Made)
  | reword(pick: u8)
  | remove(pick: u8)
  | toggle_aside(pick: u8)
  | reroute(Route)
  | rename
  | look
  | confirm
  | approve
  | crash

type Steps = List<Step> where it.size <= 14

fn Made.to_visit(self) -> Visit {
  visit(@rating, @rig.length, @light, note: if @has_note { "Tight" } else { "" })
}

fn Route.to_plan(self, yard_ids: [Text], name: plan.RunName, driver_id: Str) -> Plan {
  stops = [some(@first), @second].filter_map(it => it)
  drops = stops.map(((place, light)) => Drop { yard_id: yard_ids[Int(place)], light })
  Plan { name, day: march(2), length: @rig.length, driver_id: Text(driver_id), drops }
}

const worst_first: List<Verdict> = [:difficult, :disputed, :unknown, :easy]

// What an approver would be shown of one drop.
data Shown { rank: Int, warnings: Map<Text, Visit> }

fn shown(all: [Review], plan: Plan) -> List<Shown> {
  plan.drops.map(drop => {
    here = all.filter(it => it.yard_id == drop.yard_id and it.set_aside is none)
    is_vouched_for = here.any(
      it => it.visit.rating is :easy
        and it.visit.length >= plan.length
        and (it.visit.light is :dark or drop.light is :daylight)
    )
    warnings = here.filter(
      it => it.visit.rating is :difficult
        and it.visit.length <= plan.length
        and (it.visit.light is :daylight or drop.light is :dark)
    )
    rank = (if warnings.is_empty() { 2 } else { 0 }) + Int(is_vouched_for)
    Shown { rank, warnings: Map.of(warnings, it => (it.id, it.visit)) }
  })
}

fn expect_line(line: Line, now: [Shown], approved: List<Shown>?) {
  expect line.verdict == worst_first[now.map(it => it.rank).min() else panic("it has a drop")]
  then = approved else {
    expect line.status is :not_approved
    return
  }

  spoiled = List.filled_by(now.size, i => i).filter(i => {
    now[i].rank < then[i].rank
      or now[i].warnings.any((id, made) => then[i].warnings.get(id) != made)
  })

  if spoiled.is_empty() {
    expect line.status is :approved("Admin", _)
  } else {
    expect line.status is :check_again(named) and named.map(it => it.number - 1) == spoiled
  }
}

// Each drop has all its warnings, and marks those that it didn't have when it was approved.
fn expect_warnings(briefing: Briefing, now: [Shown], approved: List<Shown>?) {
  for i, drop in briefing.report.plan.drops {
    sent = briefing.warnings.first_where(it => it.drop == drop) else panic("a drop is missing")
    expect Map.of(sent.reviews, it => (it.id, it.visit)) == now[i].warnings
    for id, made in now[i].warnings {
      expect sent.new_ids.has(id) == (approved is some(then) and then[i].warnings.get(id) != made)
    }
  }
}

test "a run agrees with a plain model" (first: [(Place, Made); 3], route: Route, steps: Steps)
    with scenarios {
  set_time_limit(5m)
  play(() => {
    (admin, (ann, ann_id)) = (signed_in("admin"), invited("ann"))
    yard_ids: List<Text> = [add_yard(admin, "Mill"), add_yard(admin, "Ash")]
    var plan = route.to_plan(yard_ids, "North", ann_id), approved: List<Shown>? = none
    id = admin.send(Server.runs.add(plan))
    var approvals_so_far = 0, grounds = admin.send(Server.approvals.briefing(id)).grounds
    var seen: (Plan, List<Shown>, Int?) = (copy plan, shown([], plan), none)
    opening = first.map(((place, made)) => Step.write(place, made)) + [Step.approve]
    for step in opening + steps {
      all = reviews_seen_by(admin)
      present = (copy plan, shown(all, plan), approved.map(_ => approvals_so_far))
      if step is :look | :approve {
        (grounds, seen) = (admin.send(Server.approvals.briefing(id)).grounds, copy present)
      }

      was = copy plan
      match step {
        :write(place, made) => _ = write_review(ann, yard_ids[Int(place)], made.to_visit())
        :correct(pick, made) => if all.get(pick % max(all.size, 1)) is some(review) {
          _ = ann.send(correcting(review, made.to_visit()))
        }
        :reword(pick) => if all.get(pick % max(all.size, 1)) is some(review) {
          now = Visit { ..review.visit, note: if review.visit.note == "" { "Tight" } else { "" } }
          _ = ann.send(correcting(review, now))
        }
        :remove(pick) => if not all.is_empty() { ann.send(removal(all[pick % all.size])) }
        :toggle_aside(pick) => if all.get(pick % max(all.size, 1)) is some(review) {
          if review.set_aside is not none {
            admin.send(restoring(review))
          } else if review.visit.rating is :easy {
            admin.send(setting_aside(review, "Feet"))
          }
        }
        :reroute(other) => {
          plan = other.to_plan(yard_ids, plan.name, ann_id)
          if plan != was { approved = none }
        }
        :rename => plan.name = if plan.name == "North" { "South" } else { "North" }
        :look => {}
        :confirm | :approve => {
          reply = admin.post_call(Server.approvals.approve(Seen.of(grounds), "Fine"))
          expect (reply.status() == 200) == (seen == present)
          if seen == present {
            (approved, approvals_so_far) = (present.1, approvals_so_far + 1)
          }
        }
        :crash => {
          kill()
          start([])
        }
      }

      if plan != was { _ = admin.send(Server.runs.update(id, Edit.of(was, plan))) }
      if step is :reroute(_) | :rename | :confirm | :approve {
        expect reviews_seen_by(admin) == all
      }

      line = admin.send(Server.run_answers.one(id)).line
      expected = shown(reviews_seen_by(admin), plan)
      expect_line(line, expected, approved)
      expect_warnings(admin.send(Server.approvals.briefing(id)), expected, approved)
      expect ann.send(Server.run_lists.coming(march(1))) == [copy line]
      expect ann.send(Server.run_lists.count_to_check(march(1)))
        == Int(line.status is :check_again(_))
    }
  })
}
