// Starts the server, which embeds the built page. Its settings are HOST, PORT, HOSTS, DATA,
// STET_BEHIND_PROXY, ADMIN_EMAIL, ADMIN_PASSWORD and those in mail_settings.stet.

import cores
import settings
import system
import server/backend
import server/built_page
import server/compression
import server/config
import server/earlier_pages
import server/http
import server/members
import server/password_reset
import server/private_rows
import server/saved_state
import ./access
import ./changes
import ./closing
import ./people
import ./privacy
import ./routes
import ./sheets
import ./signing
import ./state { database }
import ./ticks

// Nothing else can look inside a saved ballot.
claim never uses private_rows.Private.read_for_index

claim never uses private_rows.read_as except [
  access.unseal,
  closing.open_box,
  changes.has_valid_ballots,
]

// The last two open anyone's, so they only serve the store's rules and the one count at closing.
claim never uses changes.has_valid_ballots except [state.State.rules]
claim never uses closing.open_box except [closing.close]
claim never uses closing.close except [closing.close_early, closing.close_if_over]

// These are all the changes to a tick or a sheet. If you add one, also add it to `is_saving` in
// site/src/known_changes.stet.
claim never uses signing.start_over except [ticks.set, sheets.enter, sheets.correct, sheets.delete]

// Only the route that puts it on the record can shut an account out, or let it back in.
claim never uses members.disable except [people.set_disabled]
claim never uses members.enable except [people.set_disabled]

// Everyone joins by themselves. An account that's made for someone would keep them from doing so.
claim never uses password_reset.invite
claim never uses password_reset.invite_by_hand
claim never uses members.add_account

fn main() {
  system.private_file_modes()  // so that this machine's other users can't read what it saves
  host = settings.host("HOST") else "127.0.0.1"
  port = settings.port("PORT") else 8080
  routes.config().validate(host)  // so that a bad setting stops it before it upgrades the data
  var page = built_page.load()
  with saved_state.Store = database.open(state.store_options) {
    // After a deploy, a returning visitor then downloads only what has changed in the scripts.
    earlier_pages.remember(edit page, database.upload_folder().path)
    people.add_first_admin()

    // Up to four cores serve requests. They share what's provided above, and each has its own
    // copy of anything that's created inside this call (stet doc SERVICE.cores).
    cores.each(config.core_count(port), _ => {
      http.serve(
        host,
        port,
        routes.config(),
        routes.identify,
        backend.error_response,
        store: database.upkeep(),
        router => {
          routes.add(edit router)

          router.public_page("GET /*", page)
          router.health("/healthz", () => true)
        },
        order: compression.Gzipped(),
      )
    })
  }
}
