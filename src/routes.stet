// The server's routes.
import server/backend
import server/http
import ./account
import ./account_mail
import ./board
import ./clock
import ./delivery
import ./exceptions
import ./mailings
import ./outlook
import ./people
import ./posting
import ./reminding
import ./reset
import ./revising
import ./roster
import ./state { database }
import ./teams
import ./tracking

// To keep one user from filling the server, add `calls_per_tenant` (`stet doc OVERLOAD`).
pub fn config() -> http.Config {
  http.Config {
    logged_params: ["id"],  // The log shows each mutation's id, so it mustn't be a secret.
  }
}

// A file's add_routes serves its queries and mutations.
pub fn add(edit router: backend.Router) {
  account.add_routes(edit router)
  board.add_routes(edit router)
  clock.add_routes(edit router)
  exceptions.add_routes(edit router)
  outlook.add_routes(edit router)
  people.add_routes(edit router)
  posting.add_routes(edit router)
  reminding.add_routes(edit router)
  reset.add_routes(edit router)
  revising.add_routes(edit router)
  roster.add_routes(edit router)
  teams.add_routes(edit router)
  tracking.add_routes(edit router)
  backend.add_sign_out(edit router, database)
  router.background(() => account_mail.send_codes(database))
  router.background(() => account_mail.send_links(database))
  router.background(() => mailings.queue_when_due())
  router.background(() => delivery.send_queued())
}

// Says who sent each request.
pub fn identify(request: backend.Credentials) -> backend.Identity {
  backend.identify(request, database.members())
}
