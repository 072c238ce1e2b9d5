// Starts the server, which embeds the built page. Its settings are HOST, PORT, HOSTS, DATA,
// STET_BEHIND_PROXY, ADMIN_EMAIL, ADMIN_PASSWORD, ADMIN_NAME and those in mail_settings.stet.

import cores
import settings
import system
import server/backend
import server/backend_uploads
import server/built_page
import server/compression
import server/config
import server/earlier_pages
import server/http
import server/members
import server/private_rows
import server/saved_state
import ./access
import ./names
import ./people
import ./privacy  // so that it's proved
import ./receipts
import ./routes
import ./state { database }

// Apart from the rules, only these two functions can look inside a private row, and their claims
// say for whom they do.
claim never uses private_rows.read_as except [
  access.visible_expense,
  access.visible_entry,
  state.State.rules,
  state.State.invariants,
]

// Only these functions change a role, shut an account out or let it back in. Each claims that the
// history tells of it, apart from `withdraw`, which can only remove an invitee.
claim never uses members.set_role except [people.give_first_role, people.change_role]
claim never uses members.disable except [people.set_disabled]
claim never uses members.enable except [people.set_disabled]
claim never uses members.withdraw_invitation except [people.withdraw]
claim never uses members.remove_account except [people.withdraw]

// Any other route that sent a receipt could leave out `receipts.as_download`, which names it.
claim never uses backend_uploads.send except [receipts.send, receipts.send_kept]

fn main() {
  system.private_file_modes()  // so that this machine's other users can't read what it saves
  host = settings.host("HOST") else "127.0.0.1"
  port = settings.port("PORT") else 8080
  admin_name = names.of_first_admin()
  routes.config().validate(host)  // so that a bad setting stops it before it upgrades the data
  var page = built_page.load()
  with saved_state.Store = database.open(state.store_options) {
    // After a deploy, a returning visitor then downloads only what has changed in the scripts.
    earlier_pages.remember(edit page, database.upload_folder().path)
    people.add_first_admin(admin_name)

    // Up to four cores serve requests. They share what's provided above, and each has its own
    // copy of anything that's created inside this call (stet doc SERVICE.cores).
    cores.each(config.core_count(port), _ => {
      http.serve(
        host,
        port,
        routes.config(),
        routes.identify,
        backend.error_response,
        store: database.upkeep(),
        router => {
          routes.add(edit router)

          router.public_page("GET /*", page)
          router.health("/healthz", () => true)
        },
        order: compression.Gzipped(),
      )
    })
  }
}
