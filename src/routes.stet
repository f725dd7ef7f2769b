// The server's routes.
import server/backend
import server/http
import server/jobs
import server/verbs { Verbs }
import ./account
import ./account_mail
import ./answers
import ./club
import ./details
import ./entries
import ./events
import ./outlook
import ./people
import ./records
import ./reminder_mail
import ./reminders
import ./reset
import ./spreadsheet
import ./state { database }

pub fn config() -> http.Config {
  http.Config {
    logged_params: ["id"],  // The log shows each mutation's id, so it mustn't be a secret.
  }
}

// A file's add_routes serves its queries and mutations.
pub fn add(edit router: backend.Router) {
  account.add_routes(edit router)
  answers.add_routes(edit router)
  club.add_routes(edit router)
  details.add_routes(edit router)
  entries.add_routes(edit router)
  events.add_routes(edit router)
  outlook.add_routes(edit router)
  people.add_routes(edit router)
  records.add_routes(edit router)
  reminders.add_routes(edit router)
  reset.add_routes(edit router)
  router.read("GET /member-details.csv", spreadsheet.download)
  router.read("GET /events/:id/member-details.csv", spreadsheet.download_for_event)
  backend.add_sign_out(edit router, database)
  router.background(() => account_mail.send_links(database))
  router.background(() => reminder_mail.send_queued())
  router.background(() => jobs.every(database, "remind", 24h, reminders.send_automatically))
}

// Says who sent each request.
pub fn identify(request: backend.Credentials) -> backend.Identity {
  backend.identify(request, database.members())
}
