// The server's routes.
import server/backend
import server/http
import ./account
import ./account_mail
import ./buildings
import ./diary
import ./home_times
import ./hours
import ./jobs
import ./on_behalf
import ./people
import ./proposals
import ./repairs
import ./request_mail
import ./reset
import ./state { database }
import ./tenancies
import ./visit_mail
import ./visits

pub fn config() -> http.Config {
  http.Config {
    logged_params: ["id"],  // The log shows each mutation's id, so it mustn't be a secret.
  }
}

// A file's add_routes serves its queries and mutations.
pub fn add(edit router: backend.Router) {
  account.add_routes(edit router)
  buildings.add_routes(edit router)
  diary.add_routes(edit router)
  home_times.add_routes(edit router)
  hours.add_routes(edit router)
  jobs.add_routes(edit router)
  on_behalf.add_routes(edit router)
  people.add_routes(edit router)
  proposals.add_routes(edit router)
  repairs.add_routes(edit router)
  reset.add_routes(edit router)
  tenancies.add_routes(edit router)
  visits.add_routes(edit router)
  backend.add_sign_out(edit router, database)
  router.background(() => account_mail.send_codes(database))
  router.background(() => account_mail.send_links(database))
  router.background(() => request_mail.send_requests())
  router.background(() => visit_mail.send_notices())
}

// Says who sent each request.
pub fn identify(request: backend.Credentials) -> backend.Identity {
  backend.identify(request, database.members())
}
