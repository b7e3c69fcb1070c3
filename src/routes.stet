// The server's routes.
import server/backend
import server/http
import ./account
import ./account_mail
import ./alterations
import ./balances
import ./entries
import ./money
import ./notices
import ./painting
import ./people
import ./prices
import ./quotes
import ./records
import ./requests
import ./reset
import ./signs
import ./state { database }

// To keep one user from filling the server, add `calls_per_tenant` (`stet doc OVERLOAD`).
pub fn config() -> http.Config {
  http.Config {
    logged_params: ["id"],  // The log shows each mutation's id, so it mustn't be a secret.
  }
}

// A file's add_routes serves its queries and mutations.
pub fn add(edit router: backend.Router) {
  account.add_routes(edit router)
  alterations.add_routes(edit router)
  balances.add_routes(edit router)
  entries.add_routes(edit router)
  money.add_routes(edit router)
  painting.add_routes(edit router)
  people.add_routes(edit router)
  prices.add_routes(edit router)
  quotes.add_routes(edit router)
  records.add_routes(edit router)
  requests.add_routes(edit router)
  reset.add_routes(edit router)
  signs.add_routes(edit router)
  backend.add_sign_out(edit router, database)
  router.background(() => account_mail.send_codes(database))
  router.background(() => account_mail.send_links(database))
  router.background(() => notices.send_all())
}

// Says who sent each request.
pub fn identify(request: backend.Credentials) -> backend.Identity {
  backend.identify(request, database.members())
}
