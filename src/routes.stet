// The server's routes.
import server/backend
import server/http
import ./account
import ./account_mail
import ./classes
import ./drafts
import ./enrollment
import ./jobs
import ./people
import ./practice
import ./publishing
import ./reset
import ./results
import ./search
import ./state { database }

pub fn config() -> http.Config {
  http.Config {
    calls_per_tenant: 64,   // So that one account can't keep the server busy.
    logged_params: ["id"],  // The log shows each mutation's id, so it mustn't be a secret.
  }
}

// A file's add_routes serves its queries and mutations.
pub fn add(edit router: backend.Router) {
  account.add_routes(edit router)
  classes.add_routes(edit router)
  drafts.add_routes(edit router)
  enrollment.add_routes(edit router)
  jobs.add_routes(edit router)
  people.add_routes(edit router)
  practice.add_routes(edit router)
  publishing.add_routes(edit router)
  reset.add_routes(edit router)
  results.add_routes(edit router)
  search.add_routes(edit router)
  backend.add_sign_out(edit router, database)
  router.background(() => account_mail.send_codes(database))
  router.background(() => account_mail.send_links(database))
}

// Says who sent each request.
pub fn identify(request: backend.Credentials) -> backend.Identity {
  backend.identify(request, database.members())
}
