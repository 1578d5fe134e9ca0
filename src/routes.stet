// The server's routes.
import server/backend
import server/http
import ./account
import ./account_mail
import ./closing
import ./contests
import ./departures
import ./log_uploads
import ./logs
import ./manage
import ./people
import ./reset
import ./results
import ./state { database }
import ./stations

// To keep one user from filling the server, add `calls_per_tenant` (`stet doc OVERLOAD`).
pub fn config() -> http.Config {
  http.Config {
    logged_params: ["id"],  // The log shows each mutation's id, so it mustn't be a secret.
  }
}

// A file's add_routes serves its queries and mutations.
pub fn add(edit router: backend.Router) {
  account.add_routes(edit router)
  closing.add_routes(edit router)
  contests.add_routes(edit router)
  departures.add_routes(edit router)
  log_uploads.add_routes(edit router)
  logs.add_routes(edit router)
  manage.add_routes(edit router)
  people.add_routes(edit router)
  reset.add_routes(edit router)
  results.add_routes(edit router)
  stations.add_routes(edit router)
  backend.add_sign_out(edit router, database)
  router.background(() => account_mail.send_codes(database))
  router.background(() => account_mail.send_links(database))
}

// Says who sent each request.
pub fn identify(request: backend.Credentials) -> backend.Identity {
  backend.identify(request, database.members())
}
