// The server's routes.
import server/backend
import server/http
import ./account
import ./account_mail
import ./beers
import ./checks
import ./corrections
import ./diary
import ./handovers
import ./people
import ./pipeline
import ./pitches
import ./policy
import ./pubs
import ./reset
import ./scoreboard
import ./state { database }
import ./taps
import ./visits

// To keep one user from filling the server, add `calls_per_tenant` (`stet doc OVERLOAD`).
pub fn config() -> http.Config {
  http.Config {
    logged_params: ["id"],  // The log shows each mutation's id, so it mustn't be a secret.
  }
}

// A file's add_routes serves its queries and mutations.
pub fn add(edit router: backend.Router) {
  account.add_routes(edit router)
  beers.add_routes(edit router)
  checks.add_routes(edit router)
  corrections.add_routes(edit router)
  diary.add_routes(edit router)
  handovers.add_routes(edit router)
  people.add_routes(edit router)
  pipeline.add_routes(edit router)
  pitches.add_routes(edit router)
  policy.add_routes(edit router)
  pubs.add_routes(edit router)
  reset.add_routes(edit router)
  scoreboard.add_routes(edit router)
  taps.add_routes(edit router)
  visits.add_routes(edit router)
  backend.add_sign_out(edit router, database)
  router.background(() => account_mail.send_links(database))
}

// Says who sent each request.
pub fn identify(request: backend.Credentials) -> backend.Identity {
  backend.identify(request, database.members())
}
