// The server's routes.
import server/backend
import server/http
import ./account
import ./account_mail
import ./board
import ./crews
import ./forecasts
import ./offers
import ./people
import ./phones
import ./proposals
import ./reminders
import ./reset
import ./rosters
import ./sample
import ./sites
import ./state { database }
import ./towns

// To keep one user from filling the server, add `calls_per_tenant` (`stet doc OVERLOAD`).
pub fn config() -> http.Config {
  http.Config {
    logged_params: ["id"],  // The log shows each mutation's id, so it mustn't be a secret.
  }
}

// A file's add_routes serves its queries and mutations.
pub fn add(edit router: backend.Router) {
  account.add_routes(edit router)
  board.add_routes(edit router)
  crews.add_routes(edit router)
  forecasts.add_routes(edit router)
  offers.add_routes(edit router)
  people.add_routes(edit router)
  phones.add_routes(edit router)
  proposals.add_routes(edit router)
  reminders.add_routes(edit router)
  reset.add_routes(edit router)
  rosters.add_routes(edit router)
  sample.add_routes(edit router)
  sites.add_routes(edit router)
  towns.add_routes(edit router)
  backend.add_sign_out(edit router, database)
  router.background(() => account_mail.send_codes(database))
  router.background(() => account_mail.send_links(database))
}

// Says who sent each request.
pub fn identify(request: backend.Credentials) -> backend.Identity {
  backend.identify(request, database.members())
}
