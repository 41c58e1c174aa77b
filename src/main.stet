// Starts the server, which embeds the built page. Its settings are HOST, PORT, HOSTS, DATA,
// STET_BEHIND_PROXY, ADMIN_EMAIL and ADMIN_PASSWORD.

import cores
import settings
import system
import server/backend
import server/built_page
import server/compression
import server/config
import server/earlier_pages
import server/http
import server/private_rows
import server/saved_state
import ./access
import ./board
import ./connections
import ./gdays
import ./people
import ./privacy
import ./replies
import ./routes
import ./state { database }
import ./turns

// Only these functions can look inside a private row, and each claims whom it does that for. The
// rules show nobody what they read.
claim never uses private_rows.read_as except [
  access.news,
  access.reply_text,
  access.note,
  access.report,
  state.State.rules,
]

// Who has heard least is worked out from a History. The ranking and the diagram claim that they're
// only for teachers, and privacy.stet shows how little of it a child's turn gives away.
claim never uses state.State.history except [
  connections.ranking,
  connections.links,
  turns.mine,
  turns.card,
  state.State.turn_of,
  state.State.card_of,
]

// A Turn has its offers in order of need, so no other export may ask for one.
claim never uses state.State.turn_of except [
  board.share,
  gdays.send,
  gdays.send_as_teacher,
  replies.send,
  turns.pick,
  turns.pick_card,
  state.State.rules,
]

// A card hints at who has heard least, so the same goes for that.
claim never uses state.State.card_of except [
  gdays.send,
  turns.pick,
  turns.pick_card,
  state.State.rules,
]

fn main() {
  system.private_file_modes()  // so that this machine's other users can't read what it saves
  host = settings.host("HOST") else "127.0.0.1"
  port = settings.port("PORT") else 8080
  routes.config().validate(host)  // so that a bad setting stops it before it upgrades the data
  var page = built_page.load()
  with saved_state.Store = database.open(state.store_options) {
    // After a deploy, a returning visitor then downloads only what has changed in the scripts.
    earlier_pages.remember(edit page, database.upload_folder().path)
    people.add_first_teacher()

    // Up to four cores serve requests. They share what's provided above, and each has its own
    // copy of anything that's created inside this call (stet doc SERVICE.cores).
    cores.each(config.core_count(port), _ => {
      http.serve(
        host,
        port,
        routes.config(),
        routes.identify,
        backend.error_response,
        store: database.upkeep(),
        router => {
          routes.add(edit router)

          router.public_page("GET /*", page)
          router.health("/healthz", () => true)
        },
        order: compression.Gzipped(),
      )
    })
  }
}
