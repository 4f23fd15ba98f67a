// What the server saves, and the rules that it follows. Rows are held in memory, and each change is
// synced to a log on disk before the reply is sent.
import unicode
import server/members
import server/saved_state
import server/store
import ../share/fit { Note }
import ./roles { Role }

// A form shows the message that follows each `where`.
pub type UserName = Text
  where not it.is_blank() and it.char_count() <= 100, "Enter a name of up to 100 characters."

pub type YardName = Text
  where not it.is_blank() and it.char_count() <= 80, "Enter a name of up to 80 characters."

pub type Address = Text where it.char_count() <= 200, "Keep the address to 200 characters."

pub data Yard { name: YardName, address: Address, notes: Note }

pub data YardIndexes { name: store.Index<Text> }

// If a yard were listed twice, an answer about one entry would miss the other's reviews.
pub YardIndexes is store.Indexes<Text, Yard> {
  fn add_keys(edit self, _id: Text, yard: Yard) { @name.add_unique(name_key(yard.name)) }
}

// Names that differ only in capitals or spacing have the same key.
pub fn name_key(name: Str) -> Text { unicode.name_key(name).replace(" ", "") }

pub type State {
  // By user id. Show these to others, and not email addresses.
  pub names: store.Table<Text, UserName> = store.Table(),
  pub yards: store.Table<Text, Yard, store.InMemory, YardIndexes> = store.Table(),  // by id
}

pub State is store.Tables

pub const database = saved_state.Database<State>.new()

// Users sign in with an email address that they've shown is theirs. Their session is in a cookie.
pub const store_options: saved_state.Options = saved_state.Options {
  members: members.Options {
    token_transport: :cookie,
    names: :confirmed_emails,
    // So that an admin who leaves can be removed by another.
    top_role: Role.admin.rank(),
  },
}

pub State is saved_state.Stored {
  keeps_members = true
  keeps_jobs = true
  staff_role = Role.dispatcher.rank()  // The lowest rank for an export that takes `Staff`.

  // This runs after every change, whichever mutation, job or sign-up made it. If a rule is broken,
  // nothing is saved.
  fn rules(before: State, after: State, edit tx: saved_state.Tx) {
    // A new table won't compile until it's listed here.
    State { names, yards } = after
    is_staff = tx.role >= Role.dispatcher.rank()

    only_own_name = names.all_changes(before.names, (member_id, _, _) => member_id == tx.user_id)
    tx.guard_rule("only staff can set someone else's name", only_own_name or is_staff)

    yards_are_only_added = yards.all_old_rows(before.yards, _ => false)
    tx.guard_rule("only staff can edit or remove a yard", yards_are_only_added or is_staff)
  }
}
