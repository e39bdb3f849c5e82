// The server's routes.
import server/backend
import server/http
import ./account
import ./account_mail
import ./closing
import ./elections
import ./lists
import ./people
import ./polls
import ./record
import ./reset
import ./roll
import ./sheets
import ./signing
import ./state { database }
import ./ticks
import ./voting

// To keep one user from filling the server, add `calls_per_tenant` (`stet doc OVERLOAD`).
pub fn config() -> http.Config {
  http.Config {
    logged_params: ["id"],  // The log shows each mutation's id, so it mustn't be a secret.
  }
}

// A count holds its election's ballots at once. This is about twice what 40,000 full ones take
// with 100 seats. A larger election can close on time, which isn't a request and has no limit.
// Nor is the count that follows two signatures.
const closing_memory = 384 << 20

// A file's add_routes serves its queries and mutations.
pub fn add(edit router: backend.Router) {
  account.add_routes(edit router)
  elections.add_routes(edit router)
  lists.add_routes(edit router)
  people.add_routes(edit router)
  polls.add_routes(edit router)
  record.add_routes(edit router)
  reset.add_routes(edit router)
  roll.add_routes(edit router)
  sheets.add_routes(edit router)
  signing.add_routes(edit router)
  ticks.add_routes(edit router)
  voting.add_routes(edit router)

  router.with(http.Options { memory: closing_memory }, group => closing.add_routes(edit group))

  backend.add_sign_out(edit router, database)
  router.background(() => closing.close_when_due())
  router.background(() => account_mail.send_codes(database))
  router.background(() => account_mail.send_links(database))
}

// Says who sent each request.
pub fn identify(request: backend.Credentials) -> backend.Identity {
  backend.identify(request, database.members())
}
