// The kinds of tanker that the firm runs. They only save typing a length. A review keeps the length
// itself, so nothing that's done here can change one.
import calls
import server/backend { Tx, User }
import ../share/fit { Length }
import ../share/names { name_key }
import ./access { is_let_in, is_office }
import ./state { State, TankerName }

pub data Tanker { key id: Text, name: Text, length: Length }

// The shortest comes first.
export query list(user: User, db: State) -> List<Tanker> {
  claim succeeds == is_let_in(user)

  // A tanker that was shown as shorter than it is would get a better answer than it should.
  claim if succeeds {
    every tanker in result {
      db.tankers.row(tanker.id) is some(row)
        and row.name == tanker.name
        and row.length == tanker.length
    }
  }

  claim if succeeds {
    every id: Text {
      if db.tankers.row(id) is not none {
        any tanker in result { tanker.id == id }
      }
    }
  }

  saved = access.tankers(db, user)
  saved
    .map(((id, tanker)) => Tanker { id, name: tanker.name, length: tanker.length })
    .sorted_by(tanker => tanker.length)
}

// Whether all that's saved is as it was, apart from the tanker with this id.
spec fn is_only_change(db: State, was: State, id: Text) -> Bool {
  identical(db, State { ..was, tankers: db.tankers }) and every other: Text {
    other == id or db.tankers.row(other) == was.tankers.row(other)
  }
}

export mutation add(user: User, edit db: State, edit tx: Tx, name: TankerName, length: Length) {
  spec is_taken = any id: Text {
    old db.tankers.row(id) is some(other) and name_key(other.name) == name_key(name)
  }

  claim succeeds == (is_office(user) and not is_taken)
  claim if succeeds {
    any id: Text {
      old db.tankers.row(id) is none
        and db.tankers.row(id) == state.Tanker { name, length }
        and is_only_change(db, old db, id)
    }
  }

  access.permit(user.role, :manage_fleet)
  if db.tankers.all().values().any(other => name_key(other.name) == name_key(name)) {
    fail calls.invalid("There's already a tanker with that name.", field: "name")
  }

  db.tankers.insert(tx.new_id(), state.Tanker { name, length })
}

// A tanker is never edited, so its id says all that the dispatcher saw.
export mutation remove(user: User, edit db: State, id: Text) {
  claim succeeds == is_office(user)
  claim if succeeds {
    db.tankers.row(id) is none and is_only_change(db, old db, id)
  }

  access.permit(user.role, :manage_fleet)
  db.tankers.remove(id)
}
