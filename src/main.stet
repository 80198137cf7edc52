// An HTTP service in which couples edit their guest lists, and a calligrapher letters the
// envelopes. Any number of copies can share the database. NOTES.md lists the rules that must always
// hold.

import cores
import keys
import settings
import system
import server/config
import server/db { Db, Tx }
import server/http
import ./access { Identity, Role }
import ./database
import ./desk_routes
import ./history
import ./list_routes
import ./storage
import ./weddings

// A list or a desk is only ever written by `storage.save`, so its rules hold for every route.
claim never uses Db.write except [
  storage.save,
  history.record,
  weddings.add_wedding,
  weddings.replace_token,
]

fn add_routes(edit router: http.Router<Identity>) {
  weddings.add_routes(edit router)

  // These work on a whole wedding, which for a full list of the longest names can take seconds.
  router.with(http.Options { cpu: 10s }, group => {
    list_routes.add_routes(edit group)
    desk_routes.add_routes(edit group)
  })

  router.health("/healthz", () => true)
}

// HOSTS lists the names that the server answers to, and DATABASE_URL names the database.
fn main() {
  system.private_file_modes()  // so that this machine's other users can't read what it saves
  host = settings.host("HOST") else "127.0.0.1"
  port = settings.port("PORT") else 8080
  calligrapher_token =
    Keys.get("CALLIGRAPHER_TOKEN") else fail config.invalid("CALLIGRAPHER_TOKEN", "it isn't set")
  if not keys.has_min_size(calligrapher_token, 16) {
    fail config.invalid("CALLIGRAPHER_TOKEN", "it's under 16 bytes, so it could be guessed")
  }

  // The body is large enough for a full household, with the longest names and all in escapes.
  http_config = http.Config { max_body: 300_000, staff_role: Int(Role.calligrapher) }

  // Check the settings first, since a migration can't be undone.
  http_config.validate(host)

  // Read committed is enough, since `storage.change` has each wedding's changes take turns.
  var opened = db.open_from_settings(db.all_read_committed())
  opened.migrate<database.Migrations>()

  // Up to four cores serve requests. They share what's created above, and the database's
  // connections. Each has its own copy of anything that's created inside this call
  // (`stet doc SERVICE.cores`).
  cores.each(config.core_count(port), _ => {
    with Db = opened {
      http.serve(
        host,
        port,
        http_config,
        request => access.sign_in(request, calligrapher_token),
        http.json_errors,
        add_routes,
      )
    }
  })
}
