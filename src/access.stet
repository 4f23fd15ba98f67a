// Who may do what. Queries and mutations ask these functions, and don't test the user themselves.
import calls { CallError }
import time
import server/backend { User }
import server/members { Member, Members }
import server/private_rows { Private }
import server/store
import ../share/names { name_key }
import ./answer_spec
import ./roles { Role }
import ./state { Review, Run, State, Tanker, Yard, contents, run_in }

pub type Action =
  | look
  | add_yard
  | review
  | manage_yards
  | manage_fleet
  | manage_drivers
  | plan_runs
  | give_roles
  | enable_accounts
  | set_aside
  | identify_authors

// The first row that matches wins.
table may(role: Role, action: Action) -> Bool {
  :waiting    | _                               => false
  :driver     | :look or :add_yard or :review   => true
  :driver     | _                               => false
  _           | :review                         => false
  :dispatcher | :give_roles or :enable_accounts => false
  :dispatcher | :set_aside or :identify_authors => false
  _           | _                               => true
}

claim every role: Role { may(role, :review) == (role is :driver) }
claim every action: Action { not may(:waiting, action) }

// These say who is who for claims, without `may` or `with_rank`, which they check.
pub spec fn is_driver(user: User) -> Bool { user.role == Role.driver.rank() }

pub spec fn is_admin(user: User) -> Bool { user.role == Role.admin.rank() }
pub spec fn is_office(user: User) -> Bool { user.role == Role.dispatcher.rank() or is_admin(user) }

pub spec fn is_let_in(user: User) -> Bool { is_driver(user) or is_office(user) }

pub table why_not(action: Action) -> Str {
  :look or :add_yard => "A dispatcher has to let you in first."
  :review            => "Only drivers can write, edit or remove reviews."
  :manage_yards or :manage_fleet or :manage_drivers => "Only dispatchers and admins can do that."
  :plan_runs         => "Only dispatchers and admins can plan, repeat, edit, approve or delete a run."
  :give_roles        => "Only an admin can give that role."
  :enable_accounts   => "Only an admin can do that to an account that's disabled."
  :set_aside         => "Only an admin can set a review aside, or restore it."
  :identify_authors  => "Only an admin can see which account wrote a review."
}

// The page is sent this, so that it offers only what the server would allow.
pub fn allowed(user: User) -> List<Action> {
  Action.all.filter(action => is_permitted(user.role, action))
}

pub fn is_permitted(rank: Int, action: Action) -> Bool { may(roles.with_rank(rank), action) }

pub fn permit(rank: Int, action: Action) {
  if not is_permitted(rank, action) { fail calls.forbidden(why_not(action)) }
}

// ## Yards and tankers

// Every yard with its id, in the order of their names. This sorts them itself, since a proof can't
// tell that a walk of the index of names gives no yard twice.
pub fn yards(db: State, user: User) -> List<(Text, Yard)> {
  claim succeeds == is_let_in(user)
  claim if succeeds { result.all_distinct(((id, _)) => id) }
  claim if succeeds {
    every (id, saved) in result { db.yards.row(id) == saved }
  }

  claim if succeeds {
    every id: Text {
      if db.yards.row(id) is some(saved) { result.has((id, saved)) }
    }
  }

  permit(user.role, :look)
  db.yards.all().to_list().sorted_by(((_, saved)) => name_key(saved.name))
}

pub fn yard(db: State, user: User, id: Str, action: Action) -> Yard {
  permit(user.role, action)
  db.yards.get(id) else fail calls.not_found("That yard isn't on the list.")
}

pub fn tankers(db: State, user: User) -> List<(Text, Tanker)> {
  permit(user.role, :look)
  db.tankers.all().to_list()
}

// ## Reviews

// Everyone who has been let in can read every review.
pub fn read_review(user: User, stored: Private<Review>) -> Review {
  claim succeeds == is_let_in(user)
  claim if succeeds { contents(stored) == result }

  permit(user.role, :look)
  stored.read(private_rows.read_as(stored.owner)) else panic("its owner can read it")
}

// All of a yard's reviews with their ids, in the order they were written.
pub fn reviews_of(db: State, user: User, yard_id: Str) -> List<(Text, Private<Review>)> {
  claim succeeds == (is_let_in(user) and db.yards.row(yard_id) is not none)
  claim if succeeds {
    every id: Text {
      if db.reviews.row(id) is some(stored) and contents(stored)?.yard_id == yard_id {
        result.has((id, stored))
      }
    }
  }

  claim if succeeds {
    every (id, stored) in result {
      db.reviews.row(id) == stored and contents(stored)?.yard_id == yard_id
    }
  }

  claim if succeeds { result.all_distinct(((id, _)) => id) }
  claim if succeeds { result.size == answer_spec.saved_count(db, yard_id) }

  _ = yard(db, user, yard_id, :look)
  db.reviews.all_with_key(it => it.yard, yard_id).to_list()
}

// A page of everyone's reviews or of the user's own, with the newest first.
pub fn newest_reviews(
  db: State,
  user: User,
  only_own: Bool,
  cursor: Str,
  limit: Int,
) -> store.Page<(Text, Private<Review>)> {
  permit(user.role, :look)
  if only_own {
    own = db.reviews.all_with_key(it => it.driver, user.id)
    own.reversed().page(cursor, limit, (id, stored) => (id, stored))
  } else {
    db.reviews.all().reversed().page(cursor, limit, (id, stored) => (id, stored))
  }
}

pub fn own_reviews(db: State, user: User) -> List<Review> {
  claim succeeds == is_let_in(user)
  claim if succeeds {
    every review in result {
      any id: Text {
        db.reviews.row(id) is some(row) and row.owner == user.id and contents(row) == review
      }
    }
  }

  claim if succeeds {
    every id: Text {
      if db.reviews.row(id) is some(row)
          and row.owner == user.id
          and contents(row) is some(review) {
        result.has(review)
      }
    }
  }

  permit(user.role, :look)
  db.reviews
    .all_with_key(it => it.driver, user.id)
    .to_list()
    .map(((_, row)) => read_review(user, row))
}

pub fn may_change(user: User, stored: Private<Review>) -> Bool {
  is_permitted(user.role, :review) and stored.owner == user.id
}

// Two drivers may have the same name, and an admin has to tell whose review to set aside.
pub fn driver_email(accounts: Members, user: User, stored: Private<Review>) -> Text? {
  if is_permitted(user.role, :identify_authors) { accounts.get(stored.owner)?.name } else { none }
}

// That includes restoring it.
pub fn may_set_aside(user: User, saved: Review) -> Bool {
  is_permitted(user.role, :set_aside) and saved.visit.rating is :easy
}

pub fn review(db: State, user: User, id: Str, action: Action) -> Private<Review> {
  permit(user.role, action)
  db.reviews.get(id) else fail calls.not_found("That review has been removed.")
}

pub fn review_to_change(db: State, user: User, id: Str) -> Review {
  stored = review(db, user, id, :review)
  if not may_change(user, stored) {
    fail calls.forbidden("Only the driver who wrote a review can change it.")
  }

  read_review(user, stored)
}

// ## Runs

pub spec fn may_see(user: User, saved: Run) -> Bool {
  is_office(user) or (is_driver(user) and saved.plan.driver_id == user.id)
}

// Returns none unless the user is in the office, or is the run's driver.
pub fn read_run(user: User, stored: Private<Run>) -> Run? {
  claim run_in(stored) is some(saved)
    and if may_see(user, saved) { identical(result, some(saved)) } else { result is none }

  saved = stored.read(private_rows.read_as(stored.owner)) else panic("its owner can read it")
  if is_permitted(user.role, :plan_runs) or is_driver_of(user, saved) { saved } else { none }
}

pub fn is_driver_of(user: User, saved: Run) -> Bool {
  is_permitted(user.role, :review) and saved.plan.driver_id == user.id
}

// The accounts whose runs the user may see.
pub fn people_on_runs(accounts: Members, user: User) -> List<Member> {
  permit(user.role, :look)
  accounts.list().items
    .filter(member => is_permitted(user.role, :plan_runs) or member.id == user.id)
}

// Another driver's run is refused just as one that doesn't exist is.
pub fn run(db: State, user: User, id: Str, action: Action) -> Run {
  claim succeeds
    == (is_permitted(user.role, action) and db.run(id) is some(saved) and may_see(user, saved))
  claim if succeeds { identical(db.run(id), some(result)) }
  claim if not is_let_in(user) {
    fails CallError(refusal) and identical(refusal, calls.forbidden(why_not(action)))
  }

  claim if fails CallError(refusal) and is_permitted(user.role, action) {
    refusal == calls.not_found("That run isn't on your list.")
  }

  permit(user.role, action)
  if db.runs.get(id) is some(stored) and read_run(user, stored) is some(saved) { return saved }
  fail calls.not_found("That run isn't on your list.")
}

pub spec fn are_visible_runs(db: State, user: User, runs: [(Text, Run)]) -> Bool {
  every (id, saved) in runs { identical(db.run(id), some(saved)) and may_see(user, saved) }
}

// The runs that the user may see from this day on, with their ids.
pub fn coming_runs(db: State, user: User, today: time.Date) -> List<(Text, Run)> {
  claim succeeds == is_let_in(user)
  claim if succeeds { are_visible_runs(db, user, result) }
  claim if not is_let_in(user) {
    fails CallError(refusal) and identical(refusal, calls.forbidden(why_not(:look)))
  }

  permit(user.role, :look)
  stored = if is_permitted(user.role, :plan_runs) {
    db.runs.all_by(it => it.day).from(today).to_list()
  } else {
    db.runs.all_by(it => it.driver_day).under(user.id).from((user.id, today)).to_list()
  }

  stored.filter_map(((id, row)) => with_id(user, id, row))
}

// A page of those from before it, with the latest first.
pub fn earlier_runs(
  db: State,
  user: User,
  today: time.Date,
  cursor: Str,
  limit: Int,
) -> store.Page<(Text, Run)> {
  claim succeeds == is_let_in(user)
  claim if succeeds { are_visible_runs(db, user, result.items) }
  claim if not is_let_in(user) {
    fails CallError(refusal) and identical(refusal, calls.forbidden(why_not(:look)))
  }

  permit(user.role, :look)
  if is_permitted(user.role, :plan_runs) {
    all = db.runs.all_by(it => it.day).before(today)
    all.reversed().page(cursor, limit, (id, row) => with_id(user, id, row))
  } else {
    own = db.runs.all_by(it => it.driver_day).under(user.id).before((user.id, today))
    own.reversed().page(cursor, limit, (id, row) => with_id(user, id, row))
  }
}

fn with_id(user: User, id: Str, stored: Private<Run>) -> (Text, Run)? {
  (Text(id), try read_run(user, stored))
}
