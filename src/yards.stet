// The delivery yards.
import calls { CallError, Edit, Seen }
import server/backend { Tx, User }
import ../share/fit { Note }
import ../share/names { name_key }
import ../share/taken_name { held_by }
import ./access { is_let_in, is_office }
import ./answer_spec { saved_visit }
import ./daily_limits
import ./state { Address, State, YardName, contents }

pub data Details { name: YardName, address: Address = "", notes: Note = "" }
pub data Yard { key id: Text, details: Details }

spec fn saved_details(db: State, id: Str) -> Details? {
  state.Yard { name, address, notes } = try db.yards.row(id)
  Details { name, address, notes }
}

// Whether this yard has the name, was reviewed under it, or has had it since one of its reviews.
spec fn holds(db: State, id: Text, name: Str) -> Bool {
  (db.yards.row(id) is some(yard) and name_key(yard.name) == name_key(name))
    or (any review_id: Text {
      db.reviews.row(review_id) is some(row)
        and state.is_written_under(row, name)
        and contents(row)?.yard_id == id
    })
    or db.keeps_former_name(id, name)
}

// That leaves out the yard that's being edited.
spec fn is_taken(db: State, name: Str, edited_id: Text?) -> Bool {
  any id: Text { id != edited_id and holds(db, id, name) }
}

// Whether all that's saved is as it was, apart from the yard with this id.
spec fn is_only_change(db: State, was: State, id: Text) -> Bool {
  identical(db, State { ..was, yards: db.yards })
    and every other: Text { other == id or db.yards.row(other) == was.yards.row(other) }
}

fn shown(id: Str, saved: state.Yard) -> Yard {
  Yard { id, details: Details { name: saved.name, address: saved.address, notes: saved.notes } }
}

export query list(user: User, db: State) -> List<Yard> {
  claim succeeds == is_let_in(user)
  claim if succeeds {
    every yard in result { saved_details(db, yard.id) == yard.details }
  }

  claim if succeeds {
    result.all_distinct(yard => yard.id) and every id: Text {
      if db.yards.row(id) is not none {
        any yard in result { yard.id == id }
      }
    }
  }

  access.yards(db, user).map(((id, saved)) => shown(id, saved))
}

export query one(user: User, db: State, id: Text) -> Yard {
  claim succeeds == (is_let_in(user) and db.yards.row(id) is not none)
  claim if succeeds { result.id == id and saved_details(db, id) == result.details }

  shown(id, access.yard(db, user, id, :look))
}

export mutation add(user: User, edit db: State, edit tx: Tx, details: Details) -> Text {
  spec has_room = daily_limits.so_far(old db.yards_added, user.id, old tx.now) < 500
  claim succeeds == (is_let_in(user) and not is_taken(old db, details.name, none) and has_room)
  claim if succeeds {
    old db.yards.row(result) is none
      and saved_details(db, result) == details
      and is_only_change(db, State { ..old db, yards_added: db.yards_added }, result)
  }

  claim if not is_let_in(user) {
    fails CallError(refusal) and identical(refusal, calls.forbidden(access.why_not(:add_yard)))
  }

  access.permit(user.role, :add_yard)
  check_is_free(db, user, details.name, none)
  daily_limits.count(edit db.yards_added, :yards, 1, user.id, tx.now)
  id = tx.new_id()
  db.yards.insert(id, to_save(details))
  id
}

export mutation update(user: User, edit db: State, id: Text, change: Edit<Details>) -> Details {
  spec before = saved_details(old db, id)
  claim succeeds
    == (is_office(user)
      and before is some(was)
      and change.over(was) returns typed
      and (typed.name == was.name or not is_taken(old db, typed.name, id)))
  claim if succeeds and before is some(was) {
    result == change.over(was)
      and saved_details(db, id) == result
      and is_only_change(db, State { ..old db, former_names: db.former_names }, id)
  }

  // All that's recorded is the name that it gave up, with a review that it had.
  claim if succeeds and before is some(was) {
    every key: (Text, Text) {
      db.former_names.row(key) == old db.former_names.row(key)
        or (key == (id, was.name)
          and result.name != was.name
          and db.former_names.row(key) is some(newest)
          and db.is_review_of(newest, id))
    }
  }

  claim if not is_let_in(user) {
    fails CallError(refusal) and identical(refusal, calls.forbidden(access.why_not(:manage_yards)))
  }

  claim if succeeds and before?.name != result.name {
    every other: Text { other == id or not db.keeps_former_name(other, result.name) }
  }

  // The harm would be to leave a reviewed yard's name free for another to take.
  claim if succeeds
      and before is some(was)
      and (any review_id: Text { db.is_review_of(review_id, id) }) {
    holds(db, id, was.name)
  }

  saved = shown(id, access.yard(db, user, id, :manage_yards))
  details = change.over(saved.details)
  if details.name != saved.details.name {
    check_is_free(db, user, details.name, id)
    if db.review_ids(id).max() is some(newest) {
      db.former_names.put((id, saved.details.name), newest)
    }
  }

  db.yards.put(id, to_save(details))
  details
}

spec fn is_on_a_run(db: State, id: Str) -> Bool {
  any run_id: Text {
    db.run(run_id) is some(run) and any drop in run.plan.drops { drop.yard_id == id }
  }
}

export mutation remove(user: User, edit db: State, seen: Seen<Yard>) {
  claim succeeds
    == (is_office(user)
      and saved_details(old db, seen.value.id) == seen.value.details
      and (every review_id: Text { saved_visit(old db, seen.value.id, review_id) is none })
      and not is_on_a_run(old db, seen.value.id))
  claim if succeeds {
    db.yards.row(seen.value.id) is none
      and is_only_change(db, State { ..old db, former_names: db.former_names }, seen.value.id)
      and every key: (Text, Text) {
        db.former_names.row(key)
          == if key.0 == seen.value.id { none } else { old db.former_names.row(key) }
      }
  }

  claim if not is_let_in(user) {
    fails CallError(refusal) and identical(refusal, calls.forbidden(access.why_not(:manage_yards)))
  }

  id = seen.value.id
  saved = shown(id, access.yard(db, user, id, :manage_yards))
  if db.reviews.count_by(it => it.yard, id) > 0 {
    prove saved_visit(db, id, db.reviews.rows_with(it => it.yard, id).keys()[0]) is not none
    fail calls.invalid("A driver has reviewed this yard, so it can't be removed.")
  }

  if db.runs.count_by(it => it.yard, id) > 0 {
    prove db.run(db.runs.rows_with(it => it.yard, id).keys()[0]) is some(run)
      and any drop in run.plan.drops { drop.yard_id == id }
    fail calls.invalid("This yard is on a run, so it can't be removed.")
  }

  seen.check_unchanged(saved)
  db.yards.remove(id)
  _ = db.former_names.remove_range(:under(id))
}

fn to_save(details: Details) -> state.Yard {
  Details { name, address, notes } = details
  state.Yard { name, address, notes }
}

fn check_is_free(db: State, user: User, name: Str, edited_id: Text?) {
  claim if is_let_in(user) { fails == is_taken(db, name, edited_id) }
  claim if is_let_in(user) and fails CallError(refusal) {
    any id: Text {
      refusal.code == "{held_by}{id}" and id != edited_id and holds(db, id, name)
    }
  }

  named = db.yards.all_with_key(it => it.name, name_key(name)).keys()
  if named.first_where(id => id != edited_id) is some(holder) {
    fail taken(
      holder,
      "There's already a yard with that name. If this is another, add its town or street.",
    )
  }

  reviewed = db.reviews_under(name).map(((_, row)) => access.read_review(user, row).yard_id)
  if reviewed.first_where(id => id != edited_id) is some(holder) {
    prove holds(db, holder, name)
    fail taken(
      holder,
      "Drivers reviewed another yard under that name. If this is a new one, add its town or street.",
    )
  }

  if db.former_holders(name).first_where(id => id != edited_id) is some(holder) {
    fail taken(
      holder,
      "Another yard had that name, and still has its reviews. If this is a new one, add its town or street.",
    )
  }
}

fn taken(holder_id: Str, message: Str) -> CallError {
  calls.invalid(message, field: "name").with_code("{held_by}{holder_id}")
}
