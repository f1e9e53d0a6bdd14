// The swing desk: an HTTP service that follows an election night's count. Any number of copies can
// share the database. NOTES.md lists the rules that must always hold, and README.md says what
// checks each of them.

import cores
import keys
import settings
import system
import server/config
import server/db { Db, Tx }
import server/http
import ./access { Bearer, Role }
import ./accounts
import ./database
import ./calls
import ./desk
import ./board
import ./returns
import ./races
import ./loading
import ./setup_rows

// These are the only ways to change a call, so a new route can't skip the checks in `approve`.
claim never uses access.calls_to_decide except [calls.save_call, calls.retract]
claim never uses calls.save_call except [calls.approve]

// Nor can one change a setup without the checks in `replace_setup`.
claim never uses access.races_to_load except [loading.add_race, loading.replace_setup]
claim never uses access.precincts_to_load except [setup_rows.save_ground]
claim never uses access.previous_results_to_load except [setup_rows.save_ground]
claim never uses access.central_counts_to_load except [setup_rows.save_ground]
claim never uses setup_rows.save_ground except [loading.add_race, loading.replace_setup]

// Nor can one save a return without those in `enter`.
claim never uses access.returns_to_enter except [returns.save_return]
claim never uses access.return_log_to_add_to except [returns.save_return]
claim never uses access.central_returns_to_enter except [returns.save_return]
claim never uses access.central_log_to_add_to except [returns.save_return]
claim never uses returns.save_return except [returns.enter]

fn add_routes(edit router: http.Router<Bearer>) {
  accounts.add_routes(edit router)
  races.add_routes(edit router)
  loading.add_routes(edit router)
  returns.add_routes(edit router)
  board.add_routes(edit router)
  desk.add_routes(edit router)
  calls.add_routes(edit router)
  router.health("/healthz", () => true)
}

// HOSTS lists the names that the server answers to, and DATABASE_URL names the database.
fn main() {
  system.private_file_modes()  // so that this machine's other users can't read what it saves
  host = settings.host("HOST") else "127.0.0.1"
  port = settings.port("PORT") else 8080
  admin_token = Keys.get("ADMIN_TOKEN") else fail config.invalid("ADMIN_TOKEN", "it isn't set")
  if not keys.has_min_size(admin_token, 16) {
    fail config.invalid("ADMIN_TOKEN", "it's under 16 bytes, so it could be guessed")
  }

  http_config = http.Config { max_body: 65_536, staff_role: Int(Role.admin) }

  // Check the settings first, since a migration can't be undone.
  http_config.validate(host)

  // Changes to a race take turns by `access.lock_race`.
  var opened = db.open_from_settings(db.all_read_committed())
  opened.migrate<database.Migrations>()

  // Up to four cores serve requests. They share what's created above, and the database's
  // connections. Each has its own copy of anything that's created inside this call
  // (`stet doc SERVICE.cores`).
  cores.each(config.core_count(port), _ => {
    with Db = opened {
      http.serve(
        host,
        port,
        http_config,
        request => access.sign_in(request, admin_token),
        http.json_errors,
        add_routes,
      )
    }
  })
}
