// Who may do what. Queries and mutations ask these functions, and don't test the user themselves.
import calls
import server/backend { User }
import ./roles { Role }
import ./state { State }

pub type Action = look | add_yard | review | manage_yards | manage_drivers | give_roles

// The first row that matches wins.
table may(role: Role, action: Action) -> Bool {
  :waiting    | _                             => false
  :driver     | :look or :add_yard or :review => true
  :driver     | _                             => false
  _           | :review                       => false
  :dispatcher | :give_roles                   => false
  _           | _                             => true
}

claim every role: Role { may(role, :review) == (role is :driver) }
claim every action: Action { not may(:waiting, action) }

table why_not(action: Action) -> Str {
  :look or :add_yard               => "A dispatcher has to let you in first."
  :review                          => "Only drivers can write, edit or remove reviews."
  :manage_yards or :manage_drivers => "Only dispatchers and admins can do that."
  :give_roles                      => "Only an admin can give that role."
}

// The page is sent this, so that it offers only what the server would allow.
pub fn allowed(user: User) -> List<Action> {
  Action.all.filter(action => may(roles.with_rank(user.role), action))
}

pub fn permit(rank: Int, action: Action) {
  if not may(roles.with_rank(rank), action) { fail calls.forbidden(why_not(action)) }
}

// ## Yards

// Every yard with its id, in the order of their names.
pub fn yards(db: State, user: User) -> List<(Text, state.Yard)> {
  permit(user.role, :look)
  db.yards.all_by(it => it.name).to_list()
}
