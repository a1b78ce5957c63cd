// A field service API on Postgres, which estimates how long machine parts last. Any number of
// copies can share the database. NOTES.md has the rules that must always hold.
//
// The calculations use no database: meter.stet has a machine's hours, life.stet a part's age,
// survival.stet the tables, advice.stet a group's replacement age, due_ages.stet each running
// part's, statistics.stet the comparisons and pace.stet the dates. database.stet has the schema,
// access.stet says who may do what, and `add_routes` leads to the rest.

import cores
import keys
import settings
import system
import server/config
import server/db { Db, Tx }
import server/http
import ./access
import ./accounts
import ./catalog
import ./customers
import ./database
import ./due
import ./logbook
import ./machines
import ./parts
import ./plan
import ./reports
import ./self_readings

fn add_routes(edit router: http.Router<Text>) {
  customers.add_routes(edit router)
  accounts.add_routes(edit router)
  catalog.add_routes(edit router)
  machines.add_routes(edit router)
  self_readings.add_routes(edit router)

  // Reading the rows of a long list, or writing it out, can pass the usual 250 ms in one stretch.
  router.with(http.Options { cpu: 2s }, group => reports.add_routes(edit group))

  // These aren't paged, and each row repeats its `set_by`, which long names can take to 900 bytes.
  // A plan's rows are longer than a due list's. They compute while they hold a connection, so
  // without a `time_limit` of their own, only two on a core could use more than `cpu` in all.
  router.with(http.Options { time_limit: 30s, cpu: 2s }, lists => {
    lists.with(http.Options { memory: 768 << 20 }, group => due.add_routes(edit group))
    lists.with(http.Options { memory: 1536 << 20 }, group => plan.add_routes(edit group))
  })

  // An entry that's logged years late has all of the later ones checked, and perhaps moved.
  router.with(http.Options { time_limit: 2m, cpu: 2s }, group => {
    logbook.add_routes(edit group)
    parts.add_routes(edit group)
  })

  router.health("/healthz", () => true)
}

// HOSTS lists the names that the server answers to, and DATABASE_URL names the database.
fn main() {
  system.private_file_modes()  // so that this machine's other users can't read what it saves
  host = settings.host("HOST") else "127.0.0.1"
  port = settings.port("PORT") else 8080
  admin_token = Keys.get("ADMIN_TOKEN") else fail config.invalid("ADMIN_TOKEN", "it isn't set")
  if not keys.has_min_size(admin_token, 16) {
    fail config.invalid("ADMIN_TOKEN", "it's under 16 bytes, so it could be guessed")
  }

  http_config = http.Config { max_body: 65_536 }

  // Check the settings first, since a migration can't be undone.
  http_config.validate(host)

  // A handler locks the row that its checks rest on, which for a log or a part is access.Turn. The
  // names and ids that it looks up without a lock are never changed or deleted.
  var opened = db.open_from_settings(db.all_read_committed())
  opened.migrate<database.Migrations>()

  // Up to four cores serve requests. They share what's created above, and the database's
  // connections.
  cores.each(config.core_count(port), _ => {
    with Db = opened {
      http.serve(
        host,
        port,
        http_config,
        request => access.sign_in(request, admin_token),
        http.json_errors,
        add_routes,
      )
    }
  })
}
