// The server's routes.
import server/backend
import server/http
import ./account
import ./account_mail
import ./practice
import ./projects
import ./boards
import ./crews
import ./digging
import ./holes
import ./log
import ./people
import ./reset
import ./review
import ./state { database }

pub fn config() -> http.Config {
  http.Config {
    logged_params: ["id"],  // The log shows each mutation's id, so it mustn't be a secret.
  }
}

// A file's add_routes serves its queries and mutations.
pub fn add(edit router: backend.Router) {
  account.add_routes(edit router)
  projects.add_routes(edit router)
  boards.add_routes(edit router)
  crews.add_routes(edit router)
  digging.add_routes(edit router)
  holes.add_routes(edit router)
  log.add_routes(edit router)
  people.add_routes(edit router)
  practice.add_routes(edit router)
  reset.add_routes(edit router)
  review.add_routes(edit router)
  backend.add_sign_out(edit router, database)
  router.background(() => account_mail.send_codes(database))
  router.background(() => account_mail.send_links(database))
}

// Says who sent each request.
pub fn identify(request: backend.Credentials) -> backend.Identity {
  backend.identify(request, database.members())
}
