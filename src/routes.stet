// The server's routes.
import server/backend
import server/http
import ./account
import ./account_mail
import ./asking
import ./basket
import ./board
import ./counting
import ./garden
import ./growing
import ./leftovers
import ./notice_mail
import ./offer_page
import ./passing_on
import ./people
import ./pickups
import ./reminders
import ./reset
import ./state { database }

pub fn config() -> http.Config {
  http.Config {
    logged_params: ["id"],  // The log shows each mutation's id, so it mustn't be a secret.
  }
}

// A file's add_routes serves its queries and mutations.
pub fn add(edit router: backend.Router) {
  account.add_routes(edit router)
  asking.add_routes(edit router)
  basket.add_routes(edit router)
  board.add_routes(edit router)
  counting.add_routes(edit router)
  garden.add_routes(edit router)
  growing.add_routes(edit router)
  leftovers.add_routes(edit router)
  offer_page.add_routes(edit router)
  passing_on.add_routes(edit router)
  people.add_routes(edit router)
  pickups.add_routes(edit router)
  reset.add_routes(edit router)
  backend.add_sign_out(edit router, database)
  router.background(() => account_mail.send_codes(database))
  router.background(() => account_mail.send_links(database))
  router.background(() => notice_mail.send_all())
  router.background(() => reminders.remind_growers())
}

// Says who sent each request.
pub fn identify(request: backend.Credentials) -> backend.Identity {
  backend.identify(request, database.members())
}
