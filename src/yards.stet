// The delivery yards.
import calls { Edit, Seen }
import server/backend { Tx, User }
import ../share/fit { Note }
import ./access { is_let_in, is_office }
import ./answer_spec { saved_visit }
import ./state { Address, State, YardName }

pub data Details { name: YardName, address: Address = "", notes: Note = "" }
pub data Yard { key id: Text, details: Details }

spec fn saved_details(db: State, id: Str) -> Details? {
  state.Yard { name, address, notes } = try db.yards.row(id)
  Details { name, address, notes }
}

// Whether a yard has this name, leaving out the one that's being edited.
spec fn is_taken(db: State, name: Str, edited_id: Text?) -> Bool {
  any id: Text {
    db.yards.row(id) is some(yard)
      and id != edited_id
      and state.name_key(yard.name) == state.name_key(name)
  }
}

// Whether all that's saved is as it was, apart from the yard with this id.
spec fn is_only_change(db: State, was: State, id: Text) -> Bool {
  identical(db, State { ..was, yards: db.yards })
    and every other: Text { other == id or db.yards.row(other) == was.yards.row(other) }
}

fn shown(id: Str, saved: state.Yard) -> Yard {
  Yard { id, details: Details { name: saved.name, address: saved.address, notes: saved.notes } }
}

export query list(user: User, db: State) -> List<Yard> {
  claim succeeds == is_let_in(user)
  claim if succeeds {
    every yard in result { saved_details(db, yard.id) == yard.details }
  }

  claim if succeeds {
    result.all_distinct(yard => yard.id) and every id: Text {
      if db.yards.row(id) is not none {
        any yard in result { yard.id == id }
      }
    }
  }

  access.yards(db, user).map(((id, saved)) => shown(id, saved))
}

export query one(user: User, db: State, id: Text) -> Yard {
  claim succeeds == (is_let_in(user) and db.yards.row(id) is not none)
  claim if succeeds { result.id == id and saved_details(db, id) == result.details }

  shown(id, access.yard(db, user, id, :look))
}

export mutation add(user: User, edit db: State, edit tx: Tx, details: Details) -> Text {
  claim succeeds == (is_let_in(user) and not is_taken(old db, details.name, none))
  claim if succeeds {
    old db.yards.row(result) is none
      and saved_details(db, result) == details
      and is_only_change(db, old db, result)
  }

  access.permit(user.role, :add_yard)
  id = tx.new_id()
  db.yards.insert(id, to_save(db, id, details))
  id
}

export mutation update(user: User, edit db: State, id: Text, change: Edit<Details>) -> Details {
  spec before = saved_details(old db, id)
  claim succeeds
    == (is_office(user)
      and before is some(was)
      and change.over(was) returns typed
      and (typed.name == was.name or not is_taken(old db, typed.name, id)))
  claim if succeeds and before is some(was) {
    result == change.over(was)
      and saved_details(db, id) == result
      and is_only_change(db, old db, id)
  }

  saved = shown(id, access.yard(db, user, id, :manage_yards))
  details = change.over(saved.details)
  db.yards.put(id, to_save(db, id, details))
  details
}

export mutation remove(user: User, edit db: State, seen: Seen<Yard>) {
  claim succeeds
    == (is_office(user)
      and saved_details(old db, seen.value.id) == seen.value.details
      and (every review_id: Text { saved_visit(old db, seen.value.id, review_id) is none }))
  claim if succeeds {
    db.yards.row(seen.value.id) is none and is_only_change(db, old db, seen.value.id)
  }

  id = seen.value.id
  saved = shown(id, access.yard(db, user, id, :manage_yards))
  if db.reviews.count_by(it => it.yard, id) > 0 {
    prove saved_visit(db, id, db.reviews.rows_with(it => it.yard, id).keys()[0]) is not none
    fail calls.invalid("A driver has reviewed this yard, so it can't be removed.")
  }

  seen.check_unchanged(saved)
  db.yards.remove(id)
}

// Fails if the name is new to this yard, and is another's.
fn to_save(db: State, id: Str, details: Details) -> state.Yard {
  Details { name, address, notes } = details
  if db.yards.get(id)?.name != name { check_is_free(db, id, name) }
  state.Yard { name, address, notes }
}

fn check_is_free(db: State, id: Str, name: Str) {
  key = state.name_key(name)
  if db.yards.all_with_key(it => it.name, key).keys().any(other_id => other_id != id) {
    fail calls.invalid(
      "There's already a yard with that name. If this is another, add its town or street.",
      field: "name",
    )
  }
}
