// The server's routes.
import server/backend
import server/http
import ./account
import ./account_mail
import ./appointments
import ./arrivals
import ./crew
import ./crewing
import ./deliveries
import ./delivery_views
import ./home
import ./logbook
import ./passage_views
import ./passages
import ./people
import ./profiles
import ./references
import ./reset
import ./state { database }

// To keep one user from filling the server, add `calls_per_tenant` (`stet doc OVERLOAD`).
pub fn config() -> http.Config {
  http.Config {
    logged_params: ["id"],  // The log shows each mutation's id, so it mustn't be a secret.
  }
}

// A file's add_routes serves its queries and mutations.
pub fn add(edit router: backend.Router) {
  account.add_routes(edit router)
  arrivals.add_routes(edit router)
  crew.add_routes(edit router)
  crewing.add_routes(edit router)
  deliveries.add_routes(edit router)
  delivery_views.add_routes(edit router)
  home.add_routes(edit router)
  logbook.add_routes(edit router)
  passage_views.add_routes(edit router)
  passages.add_routes(edit router)
  people.add_routes(edit router)
  profiles.add_routes(edit router)
  references.add_routes(edit router)
  reset.add_routes(edit router)

  // An appointment sends its preview back, and four of its choices may each list every place.
  router.with(http.Options { max_body: 8_000_000 }, group => appointments.add_routes(edit group))

  backend.add_sign_out(edit router, database)
  router.background(() => account_mail.send_codes(database))
  router.background(() => account_mail.send_links(database))
}

// Says who sent each request.
pub fn identify(request: backend.Credentials) -> backend.Identity {
  backend.identify(request, database.members())
}
