// The server's routes.
import server/backend
import server/http
import ./account
import ./account_mail
import ./answers
import ./customers
import ./desk
import ./history
import ./kit_answers
import ./kit_orders
import ./kit_results
import ./letters
import ./notes
import ./payments
import ./people
import ./reports
import ./requests
import ./reset
import ./returns
import ./rings
import ./state { database }

pub fn config() -> http.Config {
  http.Config {
    logged_params: ["id"],  // The log shows each mutation's id, so it mustn't be a secret.
    calls_per_tenant: 64,   // Anyone can join, so one account mustn't be able to take every slot.
  }
}

// A file's add_routes serves its queries and mutations.
pub fn add(edit router: backend.Router) {
  account.add_routes(edit router)
  answers.add_routes(edit router)
  customers.add_routes(edit router)
  desk.add_routes(edit router)
  history.add_routes(edit router)
  kit_answers.add_routes(edit router)
  kit_orders.add_routes(edit router)
  kit_results.add_routes(edit router)
  notes.add_routes(edit router)
  payments.add_routes(edit router)
  people.add_routes(edit router)
  reports.add_routes(edit router)
  requests.add_routes(edit router)
  reset.add_routes(edit router)
  returns.add_routes(edit router)
  rings.add_routes(edit router)
  backend.add_sign_out(edit router, database)
  router.background(() => account_mail.send_codes(database))
  router.background(() => account_mail.send_links(database))
  router.background(() => letters.send_all())
}

// Says who sent each request.
pub fn identify(request: backend.Credentials) -> backend.Identity {
  backend.identify(request, database.members())
}
