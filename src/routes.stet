// The server's routes.
import server/backend
import server/http
import server/verbs { Verbs }
import ./account
import ./account_mail
import ./calendar
import ./duties
import ./grid
import ./leave
import ./outlook
import ./people
import ./report
import ./reset
import ./skills
import ./state { database }
import ./training
import ./warning

pub fn config() -> http.Config {
  http.Config {
    logged_params: ["id"],  // The log shows each mutation's id, so it mustn't be a secret.
  }
}

// A file's add_routes serves its queries and mutations.
pub fn add(edit router: backend.Router) {
  account.add_routes(edit router)
  calendar.add_routes(edit router)
  duties.add_routes(edit router)
  grid.add_routes(edit router)
  leave.add_routes(edit router)
  outlook.add_routes(edit router)
  people.add_routes(edit router)
  report.add_routes(edit router)
  reset.add_routes(edit router)
  skills.add_routes(edit router)
  training.add_routes(edit router)
  warning.add_routes(edit router)
  router.read("GET /skills.csv", grid.download)
  backend.add_sign_out(edit router, database)
  router.background(() => account_mail.send_links(database))
}

// Says who sent each request.
pub fn identify(request: backend.Credentials) -> backend.Identity {
  backend.identify(request, database.members())
}
