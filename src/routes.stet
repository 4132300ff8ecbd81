// The server's routes.
import server/backend
import server/http
import server/verbs { Verbs }
import ./account
import ./account_mail
import ./animals
import ./availability
import ./calling
import ./history
import ./holds
import ./households
import ./lines
import ./people
import ./photos
import ./reset
import ./skips
import ./stalls
import ./state { database }
import ./switching
import ./to_tell

// To keep one user from filling the server, add `calls_per_tenant` (`stet doc OVERLOAD`).
pub fn config() -> http.Config {
  http.Config {
    logged_params: ["id"],  // The log shows each mutation's id, so it mustn't be a secret.
  }
}

// A file's add_routes serves its queries and mutations.
pub fn add(edit router: backend.Router) {
  account.add_routes(edit router)
  animals.add_routes(edit router)
  availability.add_routes(edit router)
  calling.add_routes(edit router)
  history.add_routes(edit router)
  holds.add_routes(edit router)
  households.add_routes(edit router)
  lines.add_routes(edit router)
  people.add_routes(edit router)
  photos.add_routes(edit router)
  reset.add_routes(edit router)
  skips.add_routes(edit router)
  stalls.add_routes(edit router)
  switching.add_routes(edit router)
  to_tell.add_routes(edit router)
  router.stream("GET /photos/:animal/:photo", photos.send)
  backend.add_sign_out(edit router, database)
  router.background(() => account_mail.send_codes(database))
  router.background(() => account_mail.send_links(database))
}

// Says who sent each request.
pub fn identify(request: backend.Credentials) -> backend.Identity {
  backend.identify(request, database.members())
}
