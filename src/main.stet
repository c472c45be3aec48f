// Starts the server, which embeds the built page. Its settings are HOST, PORT, HOSTS, DATA,
// STET_BEHIND_PROXY and those in mail_settings.stet.

import cores
import random
import settings
import system
import server/backend
import server/built_page
import server/compression
import server/config
import server/earlier_pages
import server/http
import server/private_rows
import server/saved_state
import ./access
import ./dealing
import ./frog
import ./matches
import ./ponds
import ./rounds
import ./routes
import ./scores
import ./secrecy  // so that its claims are proved
import ./state { database }

// Nothing else can look inside a saved secret. The rules do so to test that a deal is fair.
claim never uses private_rows.read_as except [access.petal, access.spot, state.State.rules]

// Only these read a secret for anyone. A query that's added here needs a proof in secrecy.stet.
claim never uses access.spot except [
  rounds.one,
  ponds.mine,
  scores.of_pond,
  matches.of_round,
  frog.take_turns,
]

claim never uses access.petal except [
  rounds.one,
  ponds.mine,
  scores.of_pond,
  matches.of_round,
  frog.take_turns,
]

// Only the frog's own turns are given its view of a round.
claim never uses access.frog except [frog.take_turns]

// Whoever knows a seed can replay the choices that were made with it, and so test guesses at a
// secret.
claim never uses random.new except [dealing.secret_dice]

// A reply has secrets beside other people's names. Compressed, it would be shorter when they match.
claim never uses compression.gzip
claim never uses compression.compress_response

fn main() {
  system.private_file_modes()  // so that this machine's other users can't read what it saves
  host = settings.host("HOST") else "127.0.0.1"
  port = settings.port("PORT") else 8080
  routes.config().validate(host)  // so that a bad setting stops it before it upgrades the data
  var page = built_page.load()
  with saved_state.Store = database.open(state.store_options) {
    // After a deploy, a returning visitor then downloads only what has changed in the scripts.
    earlier_pages.remember(edit page, database.upload_folder().path)

    // Up to four cores serve requests. They share what's provided above, and each has its own
    // copy of anything that's created inside this call (stet doc SERVICE.cores).
    cores.each(config.core_count(port), _ => {
      http.serve(
        host,
        port,
        routes.config(),
        routes.identify,
        backend.error_response,
        store: database.upkeep(),
        router => {
          routes.add(edit router)

          // A document's length depends on what's drawn in it, and it's always compressed. So this
          // leaves out the queries that return a spot, and the browser draws their screens.
          // test/documents.py checks that.
          router.public_page("GET /*", page, drawn_queries: [
            "/_calls/account",
            "/_calls/invitations",
            "/_calls/ponds/one",
            "/_calls/scores",
          ])
          router.health("/healthz", () => true)
        },
      )
    })
  }
}
