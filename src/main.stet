// Starts the server, which embeds the built page. Its settings are HOST, PORT, HOSTS, DATA, TZ,
// STET_BEHIND_PROXY, ADMIN_EMAIL, ADMIN_PASSWORD and those in mail_settings.stet.

import cores
import settings
import system
import server/backend
import server/built_page
import server/compression
import server/config
import server/earlier_pages
import server/http
import server/private_rows
import server/saved_state
import ./access
import ./basket
import ./growing
import ./leftovers
import ./offer_page
import ./people
import ./privacy  // so that its claims are proved
import ./routes
import ./state { database }

// Only access.address can look at a saved pickup address.
claim never uses private_rows.read_as except [access.address]

// Before you add a function here, prove in privacy.stet that it hides the address from outsiders.
claim never uses access.address except [
  basket.basket_for,
  growing.details_of,
  growing.update,
  leftovers.offer_again,
  offer_page.page_for,
]

// Code that can wrap an address can test a guess with `==`, so these need that proof too.
claim never uses private_rows.Private.new except [
  growing.post,
  growing.update,
  leftovers.offer_again,
]

fn main() {
  system.private_file_modes()  // so that this machine's other users can't read what it saves
  host = settings.host("HOST") else "127.0.0.1"
  port = settings.port("PORT") else 8080
  routes.config().validate(host)  // so that a bad setting stops it before it upgrades the data
  var page = built_page.load()
  with saved_state.Store = database.open(state.store_options) {
    // After a deploy, a returning visitor then downloads only what has changed in the scripts.
    earlier_pages.remember(edit page, database.upload_folder().path)
    people.add_first_admin()

    // Up to four cores serve requests. They share what's provided above, and each has its own
    // copy of anything that's created inside this call (stet doc SERVICE.cores).
    cores.each(config.core_count(port), _ => {
      http.serve(
        host,
        port,
        routes.config(),
        routes.identify,
        backend.error_response,
        store: database.upkeep(),
        router => {
          routes.add(edit router)

          router.public_page("GET /*", page)
          router.health("/healthz", () => true)
        },
        order: compression.Gzipped(),
      )
    })
  }
}
