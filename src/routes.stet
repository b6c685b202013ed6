// The server's routes.
import server/backend
import server/http
import ./account
import ./account_mail
import ./cases
import ./chase
import ./closed
import ./corrections
import ./imports
import ./mistakes
import ./notices
import ./people
import ./reminders
import ./resends
import ./reset
import ./returns
import ./spreadsheet
import ./state { database }

// To keep one user from filling the server, add `calls_per_tenant` (`stet doc OVERLOAD`).
pub fn config() -> http.Config {
  http.Config {
    logged_params: ["id"],  // The log shows each mutation's id, so it mustn't be a secret.
  }
}

// A file's add_routes serves its queries and mutations.
pub fn add(edit router: backend.Router) {
  account.add_routes(edit router)
  cases.add_routes(edit router)
  chase.add_routes(edit router)
  closed.add_routes(edit router)
  corrections.add_routes(edit router)
  router.with(http.Options { max_body: imports.max_body }, group => imports.add_routes(edit group))
  imports.add_blank_file(edit router)
  mistakes.add_routes(edit router)
  people.add_routes(edit router)
  reminders.add_routes(edit router)
  resends.add_routes(edit router)
  reset.add_routes(edit router)
  returns.add_routes(edit router)
  spreadsheet.add_route(edit router)
  backend.add_sign_out(edit router, database)
  router.background(() => account_mail.send_links(database))
  router.background(() => notices.send_queued())
}

// Says who sent each request.
pub fn identify(request: backend.Credentials) -> backend.Identity {
  backend.identify(request, database.members())
}
