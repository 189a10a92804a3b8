// The server's routes.
import server/backend
import server/http
import ./account
import ./account_mail
import ./cards
import ./forecast
import ./growing
import ./households
import ./paper
import ./people
import ./replies
import ./reset
import ./results
import ./seeds
import ./state { database }
import ./trials

pub fn config() -> http.Config {
  http.Config {
    logged_params: ["id"],  // The log shows each mutation's id, so it mustn't be a secret.
  }
}

// A file's add_routes serves its queries and mutations.
pub fn add(edit router: backend.Router) {
  account.add_routes(edit router)
  cards.add_routes(edit router)
  forecast.add_routes(edit router)
  growing.add_routes(edit router)
  households.add_routes(edit router)
  paper.add_routes(edit router)
  people.add_routes(edit router)
  replies.add_routes(edit router)
  reset.add_routes(edit router)
  results.add_routes(edit router)
  seeds.add_routes(edit router)
  trials.add_routes(edit router)
  backend.add_sign_out(edit router, database)
  router.background(() => account_mail.send_codes(database))
  router.background(() => account_mail.send_links(database))
}

// Says who sent each request.
pub fn identify(request: backend.Credentials) -> backend.Identity {
  backend.identify(request, database.members())
}
