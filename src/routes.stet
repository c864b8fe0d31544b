// The server's routes.
import server/backend
import server/http
import ./account
import ./account_mail
import ./alerts
import ./history
import ./marks
import ./clock_watch
import ./news
import ./people
import ./planning
import ./posts
import ./reset
import ./state { database }
import ./time_zone

pub fn config() -> http.Config {
  http.Config {
    logged_params: ["id"],  // The log shows each mutation's id, so it mustn't be a secret.
  }
}

// A file's add_routes serves its queries and mutations.
pub fn add(edit router: backend.Router) {
  account.add_routes(edit router)
  history.add_routes(edit router)
  marks.add_routes(edit router)
  news.add_routes(edit router)
  people.add_routes(edit router)
  planning.add_routes(edit router)
  posts.add_routes(edit router)
  reset.add_routes(edit router)
  time_zone.add_routes(edit router)
  backend.add_sign_out(edit router, database)
  router.background(() => account_mail.send_links(database))
  router.background(() => alerts.send_queued())
  router.background(() => clock_watch.keep_watch())
}

// Says who sent each request.
pub fn identify(request: backend.Credentials) -> backend.Identity {
  backend.identify(request, database.members())
}
