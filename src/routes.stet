// The server's routes.
import server/backend
import server/http
import ./account
import ./account_mail
import ./colleagues
import ./drop_outs
import ./letters/sending
import ./lunches
import ./office_map
import ./people
import ./planning
import ./previews
import ./reseatings
import ./reset
import ./results
import ./sign_ups
import ./state { database }

pub fn config() -> http.Config {
  http.Config {
    logged_params: ["id"],  // The log shows each mutation's id, so it mustn't be a secret.
  }
}

// A file's add_routes serves its queries and mutations.
pub fn add(edit router: backend.Router) {
  account.add_routes(edit router)
  colleagues.add_routes(edit router)
  drop_outs.add_routes(edit router)
  lunches.add_routes(edit router)
  office_map.add_routes(edit router)
  people.add_routes(edit router)
  planning.add_routes(edit router)
  previews.add_routes(edit router)
  reseatings.add_routes(edit router)
  reset.add_routes(edit router)
  results.add_routes(edit router)
  sign_ups.add_routes(edit router)
  backend.add_sign_out(edit router, database)
  router.background(() => account_mail.send_codes(database))
  router.background(() => account_mail.send_links(database))
  router.background(() => sending.send_letters())
}

// Says who sent each request.
pub fn identify(request: backend.Credentials) -> backend.Identity {
  backend.identify(request, database.members())
}
