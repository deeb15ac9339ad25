// The server's routes.
import server/backend
import server/http
import server/verbs { Verbs }
import ./account
import ./account_mail
import ./board
import ./groups
import ./meetings
import ./people
import ./questions
import ./register
import ./replies
import ./reply_mail
import ./report
import ./reset
import ./state { database }

pub fn config() -> http.Config {
  http.Config {
    logged_params: ["id"],  // The log shows each mutation's id, so it mustn't be a secret.
  }
}

// A file's add_routes serves its queries and mutations.
pub fn add(edit router: backend.Router) {
  account.add_routes(edit router)
  board.add_routes(edit router)
  groups.add_routes(edit router)
  meetings.add_routes(edit router)
  people.add_routes(edit router)
  questions.add_routes(edit router)
  register.add_routes(edit router)
  replies.add_routes(edit router)
  report.add_routes(edit router)
  router.read("GET /reports/:meeting_id", report.download)
  reset.add_routes(edit router)
  backend.add_sign_out(edit router, database)
  router.background(() => account_mail.send_codes(database))
  router.background(() => account_mail.send_links(database))
  router.background(() => reply_mail.send_calls())
}

// Says who sent each request.
pub fn identify(request: backend.Credentials) -> backend.Identity {
  backend.identify(request, database.members())
}
