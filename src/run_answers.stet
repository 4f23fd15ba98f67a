// A run's answer, which is worked out from the reviews each time that it's asked for.
import time
import server/backend { User }
import ../share/fit { Length, Light, Verdict }
import ../share/plan { Drop, Plan, is_worse, worst }
import ./access { may_see }
import ./account
import ./fleet { Tanker }
import ./run_spec { are_true_drops, is_easy_throughout, is_true_line, is_true_status, names_just }
import ./state { Run, State }
import ./survey { Survey }

// The first drop's `number` is 1.
pub data DropName { key number: Int, yard_name: Text }

// `by` is the approver's name.
pub type Status =
  | not_approved
  | approved(by: Text, reason: Text?)
  | check_again(drops: List<DropName>)

// A run's line in a list. `driver` is their name.
pub data Line {
  key id: Text,
  name: Text,
  day: time.Date,
  length: Length,
  driver_id: Text?,
  driver: Text,
  verdict: Verdict,
  status: Status,
}

// `listed_as` has the earlier names and addresses in its yard's reviews. `needs_daylight` says that
// it isn't easy, but would be by day. `is_reviewed` is only ever set for the run's driver.
pub data DropAnswer {
  yard_id: Text,
  yard_name: Text,
  listed_as: List<Text>,
  light: Light,
  verdict: Verdict,
  needs_daylight: Bool,
  is_reviewed: Bool,
}

// `tankers` has those for which every drop would be easy, with the longest first.
pub data RunReport { line: Line, plan: Plan, drops: List<DropAnswer>, tankers: List<Tanker> }

export query one(user: User, db: State, id: Text) -> RunReport {
  claim if db.has_every_planned_yard() {
    succeeds == (db.run(id) is some(saved) and may_see(user, saved))
  }

  claim if succeeds {
    db.run(id) is some(saved)
      and may_see(user, saved)
      and result.line.id == id
      and result.plan == saved.plan
      and is_true_line(db, saved, result.line)
      and are_true_drops(db, user, saved.plan, result.drops)
  }

  // The harm would be to call a run easy, or to offer a tanker for it, when a drop isn't.
  claim if succeeds and result.line.verdict is :easy {
    is_easy_throughout(db, result.plan, result.plan.length)
  }

  // Or to call it approved while it has a warning that its approver wasn't shown.
  claim if succeeds and result.line.status is :approved(_, _) {
    db.run(id)?.approval is some(approval) and every drop in result.plan.drops {
      every review_id: Text {
        if run_spec.warning(db, drop, result.plan.length, review_id) is some(present) {
          approval.warnings.has(present)
        }
      }
    }
  }

  claim if succeeds {
    every tanker in result.tankers {
      db.tankers.row(tanker.id) is some(row)
        and row.name == tanker.name
        and row.length == tanker.length
        and is_easy_throughout(db, result.plan, row.length)
    }
  }

  claim if succeeds {
    every tanker_id: Text {
      if db.tankers.row(tanker_id) is some(row)
          and is_easy_throughout(db, result.plan, row.length) {
        any tanker in result.tankers { tanker.id == tanker_id }
      }
    }
  }

  saved = access.run(db, user, id, :look)
  survey = Survey(db, user, [saved.plan])
  prove survey.covers(db, saved.plan)
  summary = line(db, survey, id, saved)
  proof run_spec.approved_knows_each_warning(db, saved, summary)
  RunReport {
    line: summary,
    plan: saved.plan,
    drops: drop_answers(db, user, survey, saved),
    tankers: fleet.list(user, db)
      .filter(tanker => is_easy(survey, saved.plan, tanker.length))
      .reversed(),
  }
}

fn is_easy(survey: Survey, plan: Plan, length: Length) -> Bool {
  claim every db: State {
    if survey.covers(db, plan) { result == is_easy_throughout(db, plan, length) }
  }

  plan.drops.all(drop => survey.verdict(drop, length) is :easy)
}

pub fn line(db: State, survey: Survey, id: Str, saved: Run) -> Line {
  claim result.id == id
  claim if survey.covers(db, saved.plan) { is_true_line(db, saved, result) }

  Plan { name, day, length, driver_id, drops } = saved.plan
  Line {
    id,
    name,
    day,
    length,
    driver_id,
    driver: driver_id.map(it => account.name_of(db, it)) else "",
    verdict: worst(drops.map(drop => survey.verdict(drop, length))),
    status: status(db, survey, saved),
  }
}

fn status(db: State, survey: Survey, saved: Run) -> Status {
  claim if survey.covers(db, saved.plan) { is_true_status(db, saved, result) }

  approval = saved.approval else return :not_approved
  Plan { length, drops, .. } = saved.plan
  var to_check = List<DropName>()
  for position, drop in drops {
    invariant if survey.covers(db, saved.plan) {
      names_just(db, saved.plan, approval, position, to_check)
    }

    if is_worse(survey.verdict(drop, length), approval.verdicts[position])
        or survey.has_other_warning(drop, length, approval.warnings) {
      to_check.push(DropName { number: position + 1, yard_name: survey.at(drop).name })
    }
  }

  if not to_check.is_empty() { return :check_again(to_check) }
  :approved(account.name_of(db, approval.by), approval.reason)
}

fn drop_answers(db: State, user: User, survey: Survey, saved: Run) -> List<DropAnswer> {
  claim if access.is_let_in(user) { succeeds }
  claim if succeeds and survey.covers(db, saved.plan) {
    are_true_drops(db, user, saved.plan, result)
  }

  Plan { day, length, drops, .. } = saved.plan
  reviewed = if access.is_driver_of(user, saved) { yards_reviewed(db, user, day) } else { [] }
  drops.map(drop => {
    verdict = survey.verdict(drop, length)
    by_day = survey.verdict(Drop { ..drop, light: :daylight }, length)
    DropAnswer {
      yard_id: drop.yard_id,
      yard_name: survey.at(drop).name,
      listed_as: survey.at(drop).listed_as,
      light: drop.light,
      verdict,
      needs_daylight: verdict is not :easy and by_day is :easy,
      is_reviewed: reviewed.has(drop.yard_id),
    }
  })
}

// The ids of the yards that the user has a review of with this date.
fn yards_reviewed(db: State, user: User, day: time.Date) -> List<Text> {
  claim succeeds == access.is_let_in(user)
  claim if succeeds {
    every yard_id: Text {
      result.has(yard_id) == run_spec.has_reviewed(db, user, yard_id, day)
    }
  }

  access.own_reviews(db, user)
    .filter(review => review.visit.day == day)
    .map(review => review.yard_id)
}
