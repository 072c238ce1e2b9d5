// The server's routes.
import server/backend
import server/http
import server/verbs { Verbs }
import ./account
import ./account_mail
import ./books
import ./closing
import ./expenses
import ./history
import ./overview
import ./people
import ./project
import ./receipts
import ./remittances
import ./reset
import ./review
import ./spreadsheet
import ./state { database }
import ./statements

// To keep one user from filling the server, add `calls_per_tenant` (`stet doc OVERLOAD`).
pub fn config() -> http.Config {
  http.Config {
    logged_params: ["id"],  // The log shows each mutation's id, so it mustn't be a secret.
  }
}

// A file's add_routes serves its queries and mutations.
pub fn add(edit router: backend.Router) {
  account.add_routes(edit router)
  books.add_routes(edit router)
  closing.add_routes(edit router)
  history.add_routes(edit router)
  overview.add_routes(edit router)
  people.add_routes(edit router)
  project.add_routes(edit router)
  remittances.add_routes(edit router)
  reset.add_routes(edit router)
  review.add_routes(edit router)
  statements.add_routes(edit router)

  // A receipt can take minutes to send from a phone at the site.
  router.with(http.Options { time_limit: 5m }, group => {
    expenses.add_routes(edit group)
    receipts.add_routes(edit group)
  })

  router.read("GET /books.csv", spreadsheet.download)
  router.stream("GET /receipts/:id", receipts.send)
  router.stream("GET /receipts/:id/:line_id", receipts.send_kept)
  backend.add_sign_out(edit router, database)
  router.background(() => account_mail.send_links(database))
}

// Says who sent each request.
pub fn identify(request: backend.Credentials) -> backend.Identity {
  backend.identify(request, database.members())
}
