// A service that keeps elevator controllers' settings right while a building's floors change.
// NOTES.md has the rules, and README.md says what checks each of them.

import cores
import keys
import settings
import system
import server/config
import server/db { Db }
import server/http
import ./access { Bearer, Role }
import ./api/accounts
import ./api/buildings
import ./api/cars
import ./api/copies
import ./api/floors
import ./api/installations
import ./api/revisions
import ./api/tables
import ./api/work
import ./database
import ./drafts
import ./refusals
import ./reports
import ./tallies

// Only these write to the database, so a new route can't quietly go round a draft's lock.
claim never uses Db.write except [
  accounts.add_account,
  accounts.replace_token,
  accounts.revoke_token,
  buildings.rename_building,
  drafts.add_building,
  drafts.change,
  reports.add,
  revisions.submit,
  revisions.review,
  tallies.recount,
]

fn add_routes(edit router: http.Router<Bearer>) {
  accounts.add_routes(edit router)
  buildings.add_routes(edit router)
  floors.add_routes(edit router)
  cars.add_routes(edit router)
  copies.add_routes(edit router)
  revisions.add_routes(edit router)
  tables.add_routes(edit router)
  installations.add_routes(edit router)
  work.add_routes(edit router)
  router.health("/healthz", () => true)
}

// HOSTS lists the names that the server answers to, and DATABASE_URL names the database.
pub fn main() {
  system.private_file_modes()  // so that this machine's other users can't read what it saves
  host = settings.host("HOST") else "127.0.0.1"
  port = settings.port("PORT") else 8080
  admin_token = Keys.get("ADMIN_TOKEN") else fail config.invalid("ADMIN_TOKEN", "it isn't set")
  if not keys.has_min_size(admin_token, 16) {
    fail config.invalid("ADMIN_TOKEN", "it's under 16 bytes, so it could be guessed")
  }

  // The largest car is about 40 KB of JSON, or several times that if it's indented. The largest
  // building's tables take about as much CPU time as the default limit allows.
  http_config = http.Config { max_body: 1 << 20, cpu: 5s, staff_role: Int(Role.admin) }

  // Check the settings first, since a migration can't be undone.
  http_config.validate(host)

  // A building's writers take turns on its row (drafts.stet), so none has to be run again.
  var opened = db.open_from_settings(db.all_read_committed())
  opened.migrate<database.Migrations>()
  with Db = opened { tallies.catch_up() }

  // Up to four cores serve requests. They share what's created above, and the database's
  // connections.
  cores.each(config.core_count(port), _ => {
    with Db = opened {
      http.serve(
        host,
        port,
        http_config,
        request => access.sign_in(request, admin_token),
        refusals.show_error,
        add_routes,
      )
    }
  })
}
