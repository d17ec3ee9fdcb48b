// The server's routes.
import server/backend
import server/http
import ./account
import ./account_mail
import ./catalog
import ./desk
import ./people
import ./playing
import ./reset
import ./rotation
import ./scores
import ./stand_ins
import ./state { database }
import ./themes

pub fn config() -> http.Config {
  http.Config {
    logged_params: ["id"],  // The log shows each mutation's id, so it mustn't be a secret.
  }
}

// A file's add_routes serves its queries and mutations.
pub fn add(edit router: backend.Router) {
  account.add_routes(edit router)
  catalog.add_routes(edit router)
  desk.add_routes(edit router)
  people.add_routes(edit router)
  playing.add_routes(edit router)
  reset.add_routes(edit router)
  rotation.add_routes(edit router)
  scores.add_routes(edit router)
  themes.add_routes(edit router)
  backend.add_sign_out(edit router, database)
  router.background(() => account_mail.send_codes(database))
  router.background(() => account_mail.send_links(database))
  router.background(() => stand_ins.watch_the_date())
}

// Says who sent each request.
pub fn identify(request: backend.Credentials) -> backend.Identity {
  backend.identify(request, database.members())
}
