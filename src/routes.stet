// The server's routes.
import server/backend
import server/http
import ./acceptances
import ./account
import ./account_mail
import ./boats
import ./history
import ./measuring
import ./notices
import ./orders
import ./people
import ./reset
import ./sails
import ./sheets
import ./sign_offs
import ./state { database }

// To keep one user from filling the server, add `calls_per_tenant` (`stet doc OVERLOAD`).
pub fn config() -> http.Config {
  http.Config {
    logged_params: ["id"],  // The log shows each mutation's id, so it mustn't be a secret.
  }
}

// A file's add_routes serves its queries and mutations.
pub fn add(edit router: backend.Router) {
  acceptances.add_routes(edit router)
  account.add_routes(edit router)
  boats.add_routes(edit router)
  history.add_routes(edit router)
  measuring.add_routes(edit router)
  orders.add_routes(edit router)
  people.add_routes(edit router)
  reset.add_routes(edit router)
  sails.add_routes(edit router)
  sheets.add_routes(edit router)
  sign_offs.add_routes(edit router)
  backend.add_sign_out(edit router, database)
  router.background(() => account_mail.send_codes(database))
  router.background(() => account_mail.send_links(database))
  router.background(() => notices.send_all())
}

// Says who sent each request.
pub fn identify(request: backend.Credentials) -> backend.Identity {
  backend.identify(request, database.members())
}
