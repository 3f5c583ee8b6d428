// The server's routes.
import server/backend
import server/http
import ./account
import ./account_mail
import ./advice
import ./appeals
import ./logs
import ./matches
import ./overview
import ./people
import ./progress
import ./references
import ./reports
import ./reset
import ./standings
import ./state { database }

pub fn config() -> http.Config {
  http.Config {
    logged_params: ["id"],  // The log shows each mutation's id, so it mustn't be a secret.
  }
}

// A file's add_routes serves its queries and mutations.
pub fn add(edit router: backend.Router) {
  account.add_routes(edit router)
  advice.add_routes(edit router)
  appeals.add_routes(edit router)
  logs.add_routes(edit router)
  matches.add_routes(edit router)
  overview.add_routes(edit router)
  people.add_routes(edit router)
  progress.add_routes(edit router)
  references.add_routes(edit router)
  reports.add_routes(edit router)
  reset.add_routes(edit router)
  standings.add_routes(edit router)
  backend.add_sign_out(edit router, database)
  router.background(() => account_mail.send_links(database))
}

// Says who sent each request.
pub fn identify(request: backend.Credentials) -> backend.Identity {
  backend.identify(request, database.members())
}
