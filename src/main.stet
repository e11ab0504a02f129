// A tax practice's client service, which divides a couple's joint file into two. NOTES.md has the
// rules that must always hold. Any number of copies can share the database.
import cores
import settings
import system
import server/config
import server/db { Db }
import server/http
import ./access { ClientLimits, Role }
import ./clients
import ./corrections
import ./database
import ./disputes
import ./documents
import ./files
import ./items
import ./moves
import ./query
import ./requests
import ./separation

// No route writes to the database until it has found that it takes each name in the query.
claim before db.Db.write() inside http.run_route { query.check_names returned _ }

fn add_routes(edit router: http.Router<Text>) {
  files.add_routes(edit router)
  clients.add_routes(edit router)
  items.add_routes(edit router)
  documents.add_routes(edit router)
  requests.add_routes(edit router)
  separation.add_routes(edit router)
  disputes.add_routes(edit router)
  moves.add_routes(edit router)
  corrections.add_routes(edit router)
  router.health("/healthz", () => true)
}

// HOSTS lists the names that the server answers to, and DATABASE_URL names the database.
fn main() {
  system.private_file_modes()
  host = settings.host("HOST") else "127.0.0.1"
  port = settings.port("PORT") else 8080
  preparers = config.tokens_from_env("PREPARER_TOKENS")
  http_config = http.Config { max_body: 65_536, staff_role: Int(Role.preparer) }

  // The default lets a client fill their file in a day, even if they send everything twice.
  limits = ClientLimits {
    writes_per_day: settings.int("CLIENT_WRITES_PER_DAY", 1, i32.max_value()) else 20_000,
  }

  // Check the settings first, since a migration can't be undone.
  http_config.validate(host)

  // Each write locks its file in access/locking.stet, across all copies of the server.
  // Serializable transactions wouldn't do, since a long separation would keep losing to short
  // writes.
  var opened = db.open_from_settings(db.all_read_committed())

  // The database may still have a transaction start again, as after a deadlock.
  opened.max_attempts = 50
  opened.migrate<database.Migrations>()

  cores.each(config.core_count(port), _ => {
    with Db = opened, settings.Given = settings.give(limits) {
      http.serve(
        host,
        port,
        http_config,
        request => access.sign_in(request, preparers),
        http.json_errors,
        add_routes,
      )
    }
  })
}
