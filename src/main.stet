// Starts the server, which embeds the built page. Its settings are HOST, PORT, HOSTS, DATA,
// STET_BEHIND_PROXY, ADMIN_EMAIL, ADMIN_PASSWORD and those in mail_settings.stet.

import cores
import settings
import system
import server/backend
import server/built_page
import server/compression
import server/config
import server/earlier_pages
import server/http
import server/private_rows
import server/saved_state
import ./access
import ./coverage
import ./field
import ./moves
import ./needs
import ./people
import ./position
import ./routes
import ./state { database }
import ./watch

// Outside the store's rules, the only way to look inside a team's rows is with a pass from
// access.admit.
claim never uses private_rows.read_as except [
  access.admit,
  state.State.rules,
  state.State.invariants,
]

// The store's rule on silence can't tell which button was pressed. This says that a coordinator can
// only mark a team as heard from with "We reached them".
claim never uses position.Position.heard except [moves.save, watch.all_well]

// What's under way is only counted for coordinators, and to rank the stations in a team's briefing.
claim never uses coverage.outlook_of except [
  coverage.outlook,
  coverage.districts,
  needs.list,
  field.Briefing.new,
]

fn main() {
  system.private_file_modes()  // so that this machine's other users can't read what it saves
  host = settings.host("HOST") else "127.0.0.1"
  port = settings.port("PORT") else 8080
  routes.config().validate(host)  // so that a bad setting stops it before it upgrades the data
  var page = built_page.load()
  with saved_state.Store = database.open(state.store_options) {
    // After a deploy, a returning visitor then downloads only what has changed in the scripts.
    earlier_pages.remember(edit page, database.upload_folder().path)
    people.add_first_admin()

    // Up to four cores serve requests. They share what's provided above, and each has its own
    // copy of anything that's created inside this call (stet doc SERVICE.cores).
    cores.each(config.core_count(port), _ => {
      http.serve(
        host,
        port,
        routes.config(),
        routes.identify,
        backend.error_response,
        store: database.upkeep(),
        router => {
          routes.add(edit router)

          router.public_page("GET /*", page)
          router.health("/healthz", () => true)
        },
        order: compression.Gzipped(),
      )
    })
  }
}
