// The server's routes.
import server/backend
import server/http
import server/jobs
import ./account
import ./account_mail
import ./history
import ./people
import ./profiles
import ./reset
import ./state { database }
import ./rounds
import ./scheduling
import ./sheet
import ./sign_ups
import ./updates
import ./visit_mail
import ./visits

// To keep one user from filling the server, add `calls_per_tenant` (`stet doc OVERLOAD`).
pub fn config() -> http.Config {
  http.Config {
    logged_params: ["id"],  // The log shows each mutation's id, so it mustn't be a secret.
  }
}

// A file's add_routes serves its queries and mutations.
pub fn add(edit router: backend.Router) {
  account.add_routes(edit router)
  updates.add_routes(edit router)
  visits.add_routes(edit router)
  rounds.add_routes(edit router)
  scheduling.add_routes(edit router)
  sheet.add_routes(edit router)
  sign_ups.add_routes(edit router)
  history.add_routes(edit router)
  people.add_routes(edit router)
  profiles.add_routes(edit router)
  reset.add_routes(edit router)
  backend.add_sign_out(edit router, database)
  router.background(() => jobs.when_due(database, db => db.closing_times(), state.close_if_due))
  router.background(() => account_mail.send_codes(database))
  router.background(() => account_mail.send_links(database))
  router.background(() => visit_mail.send_notices())
}

// Says who sent each request.
pub fn identify(request: backend.Credentials) -> backend.Identity {
  backend.identify(request, database.members())
}
