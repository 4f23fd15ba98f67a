// The delivery yards.
import calls
import server/backend { Tx, User }
import ../share/fit { Note }
import ./access
import ./state { Address, State, YardName }

pub data Details { name: YardName, address: Address = "", notes: Note = "" }
pub data Yard { key id: Text, details: Details }

fn shown(id: Str, saved: state.Yard) -> Yard {
  Yard { id, details: Details { name: saved.name, address: saved.address, notes: saved.notes } }
}

export query list(user: User, db: State) -> List<Yard> {
  access.yards(db, user).map(((id, saved)) => shown(id, saved))
}

export mutation add(user: User, edit db: State, edit tx: Tx, details: Details) -> Text {
  access.permit(user.role, :add_yard)
  id = tx.new_id()
  save(edit db, id, details)
  id
}

fn save(edit db: State, id: Str, details: Details) {
  Details { name, address, notes } = details
  if db.yards.find(it => it.name, state.name_key(name)) is some((other_id, _)) and other_id != id {
    fail calls.invalid(
      "There's already a yard with that name. If this is another, add its town or street.",
      field: "name",
    )
  }

  db.yards.put(id, state.Yard { name, address, notes })
}
