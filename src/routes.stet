// The server's routes.
import server/backend
import server/http
import ./account
import ./account_mail
import ./board
import ./cleanings
import ./closing
import ./handovers
import ./hotel
import ./import_undo
import ./imports
import ./people
import ./reset
import ./rooms
import ./sheet
import ./state { database }
import ./statement
import ./stays
import ./tips
import ./workday

// To keep one user from filling the server, add `calls_per_tenant` (`stet doc OVERLOAD`).
pub fn config() -> http.Config {
  http.Config {
    logged_params: ["id"],  // The log shows each mutation's id, so it mustn't be a secret.
  }
}

// A stay is indexed by each of its days, so 5,000 of the longest need more than the usual limits.
const import_limits = http.Options { memory: 1 << 30, cpu: 60s, time_limit: 60s }

// A file's add_routes serves its queries and mutations.
pub fn add(edit router: backend.Router) {
  account.add_routes(edit router)
  board.add_routes(edit router)
  cleanings.add_routes(edit router)
  closing.add_routes(edit router)
  handovers.add_routes(edit router)
  hotel.add_routes(edit router)
  router.with(import_limits, group => {
    imports.add_routes(edit group)
    import_undo.add_routes(edit group)
  })

  people.add_routes(edit router)
  reset.add_routes(edit router)
  rooms.add_routes(edit router)
  sheet.add_routes(edit router)
  statement.add_routes(edit router)
  stays.add_routes(edit router)
  tips.add_routes(edit router)
  workday.add_routes(edit router)
  backend.add_sign_out(edit router, database)
  router.background(() => account_mail.send_links(database))
}

// Says who sent each request.
pub fn identify(request: backend.Credentials) -> backend.Identity {
  backend.identify(request, database.members())
}
