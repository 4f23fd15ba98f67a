// The lists of runs. The server doesn't know the reader's time zone, so they say what day it is.
import time
import extra/text_order
import server/backend { User }
import ./access { is_let_in, may_see }
import ./run_answers { Line }
import ./run_spec { is_true_line }
import ./state { Run, State }
import ./survey { Survey }

// Whether each is of a run that this user may see, and is true to the saved rows.
spec fn are_true_lines(db: State, user: User, lines: [Line]) -> Bool {
  every line in lines {
    db.run(line.id) is some(saved) and may_see(user, saved) and is_true_line(db, saved, line)
  }
}

export query coming(user: User, db: State, today: time.Date) -> List<Line> {
  claim if db.has_every_planned_yard() { succeeds == is_let_in(user) }
  claim if succeeds { are_true_lines(db, user, result) }

  lines(db, user, access.coming_runs(db, user, today)).sorted_by(
    line => (line.status is not :check_again(_), line.day, text_order.sort_key(line.name))
  )
}

// Every screen's menu asks for this, so it leaves out the runs that can't need checking.
export query count_to_check(user: User, db: State, today: time.Date) -> Int {
  claim if db.has_every_planned_yard() { succeeds == is_let_in(user) }

  approved = access.coming_runs(db, user, today).filter(((_, saved)) => saved.approval is not none)
  lines(db, user, approved).count(line => line.status is :check_again(_))
}

// `next` is what to pass as `before` for the following page, if there is one.
pub data RunPage { lines: List<Line>, next: Text? }

const page_size = 20

export query earlier(user: User, db: State, today: time.Date, before: Text?) -> RunPage {
  claim if db.has_every_planned_yard() { succeeds == is_let_in(user) }
  claim if succeeds { are_true_lines(db, user, result.lines) }

  page = access.earlier_runs(db, user, today, before else "", page_size)
  RunPage { lines: lines(db, user, page.items), next: page.next }
}

fn lines(db: State, user: User, runs: [(Text, Run)]) -> List<Line> {
  proved require access.are_visible_runs(db, user, runs)
  claim if is_let_in(user) and db.has_every_planned_yard() { succeeds }
  claim if succeeds { are_true_lines(db, user, result) }

  survey = Survey(db, user, runs.map(((_, saved)) => saved.plan))
  var made = List<Line>()
  for (id, saved) in runs {
    invariant are_true_lines(db, user, made)

    prove survey.covers(db, saved.plan)
    made.push(run_answers.line(db, survey, id, saved))
  }

  made
}
