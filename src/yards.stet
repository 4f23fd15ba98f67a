// The delivery yards.
import calls { Edit, Seen }
import server/backend { Tx, User }
import ../share/fit { Note }
import ./access { is_let_in }
import ./state { Address, State, YardName }

pub data Details { name: YardName, address: Address = "", notes: Note = "" }
pub data Yard { key id: Text, details: Details }

spec fn is_as_saved(db: State, id: Str, details: Details) -> Bool {
  db.yards.row(id) is some(saved)
    and saved.name == details.name
    and saved.address == details.address
    and saved.notes == details.notes
}

fn shown(id: Str, saved: state.Yard) -> Yard {
  Yard { id, details: Details { name: saved.name, address: saved.address, notes: saved.notes } }
}

export query list(user: User, db: State) -> List<Yard> {
  claim succeeds == is_let_in(user)
  claim if succeeds {
    every yard in result { is_as_saved(db, yard.id, yard.details) }
  }

  claim if succeeds {
    result.all_distinct(yard => yard.id) and every id: Text {
      if db.yards.row(id) is not none {
        any yard in result { yard.id == id }
      }
    }
  }

  access.yards(db, user).map(((id, saved)) => shown(id, saved))
}

export query one(user: User, db: State, id: Text) -> Yard {
  claim succeeds == (is_let_in(user) and db.yards.row(id) is not none)
  claim if succeeds { result.id == id and is_as_saved(db, id, result.details) }

  shown(id, access.yard(db, user, id, :look))
}

export mutation add(user: User, edit db: State, edit tx: Tx, details: Details) -> Text {
  access.permit(user.role, :add_yard)
  id = tx.new_id()
  db.yards.insert(id, to_save(db, id, details))
  id
}

export mutation update(user: User, edit db: State, id: Text, change: Edit<Details>) -> Details {
  saved = shown(id, access.yard(db, user, id, :manage_yards))
  details = change.over(saved.details)
  db.yards.put(id, to_save(db, id, details))
  details
}

export mutation remove(user: User, edit db: State, seen: Seen<Yard>) {
  id = seen.value.id
  saved = shown(id, access.yard(db, user, id, :manage_yards))
  if db.reviews.count_by(it => it.yard, id) > 0 {
    fail calls.invalid("A driver has reviewed this yard, so it can't be removed.")
  }

  seen.check_unchanged(saved)
  db.yards.remove(id)
}

// Fails if another yard has the name.
fn to_save(db: State, id: Str, details: Details) -> state.Yard {
  Details { name, address, notes } = details
  if db.yards.find(it => it.name, state.name_key(name)) is some((other_id, _)) and other_id != id {
    fail calls.invalid(
      "There's already a yard with that name. If this is another, add its town or street.",
      field: "name",
    )
  }

  state.Yard { name, address, notes }
}
