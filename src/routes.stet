// The server's routes.
import server/backend
import server/http
import ./account
import ./account_mail
import ./courts
import ./draws
import ./forecast
import ./guest_scores
import ./guests
import ./mixers
import ./people
import ./pins
import ./requests
import ./reset
import ./roster
import ./schedule
import ./scores
import ./standings
import ./state { database }
import ./takeover

// To keep one user from filling the server, add `calls_per_tenant` (`stet doc OVERLOAD`).
pub fn config() -> http.Config {
  http.Config {
    logged_params: ["id"],  // The log shows each mutation's id, so it mustn't be a secret.
  }
}

// A file's add_routes serves its queries and mutations.
pub fn add(edit router: backend.Router) {
  account.add_routes(edit router)
  mixers.add_routes(edit router)
  people.add_routes(edit router)
  reset.add_routes(edit router)
  roster.add_routes(edit router)
  courts.add_routes(edit router)
  draws.add_routes(edit router)
  requests.add_routes(edit router)
  schedule.add_routes(edit router)
  scores.add_routes(edit router)
  forecast.add_routes(edit router)
  standings.add_routes(edit router)

  // These take a PIN, so no hash of a call is kept to recognize a repeat by.
  router.with(http.Options { sensitive: true }, group => {
    guests.add_routes(edit group)
    pins.add_routes(edit group)
    guest_scores.add_routes(edit group)
    takeover.add_routes(edit group)
  })

  backend.add_sign_out(edit router, database)
  router.background(() => account_mail.send_codes(database))
  router.background(() => account_mail.send_links(database))
}

// Says who sent each request.
pub fn identify(request: backend.Credentials) -> backend.Identity {
  backend.identify(request, database.members())
}
