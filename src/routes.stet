// The server's routes.
import server/backend
import server/http
import ./account
import ./account_mail
import ./answers
import ./approvals
import ./fleet
import ./moderation
import ./people
import ./reset
import ./reviews
import ./run_answers
import ./run_lists
import ./runs
import ./state { database }
import ./yards

pub fn config() -> http.Config {
  http.Config {
    logged_params: ["id"],  // The log shows each mutation's id, so it mustn't be a secret.
  }
}

// A file's add_routes serves its queries and mutations.
pub fn add(edit router: backend.Router) {
  account.add_routes(edit router)
  answers.add_routes(edit router)
  approvals.add_routes(edit router)
  fleet.add_routes(edit router)
  moderation.add_routes(edit router)
  people.add_routes(edit router)
  reset.add_routes(edit router)
  reviews.add_routes(edit router)
  run_answers.add_routes(edit router)
  run_lists.add_routes(edit router)
  runs.add_routes(edit router)
  yards.add_routes(edit router)
  backend.add_sign_out(edit router, database)
  router.background(() => account_mail.send_codes(database))
  router.background(() => account_mail.send_links(database))
}

// Says who sent each request.
pub fn identify(request: backend.Credentials) -> backend.Identity {
  backend.identify(request, database.members())
}
