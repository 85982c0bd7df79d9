// The Rogue ONU Alert Desk. Any number of copies can share the database. NOTES.md lists the rules
// that must always hold.

import cores
import settings
import smtp
import system
import tasks
import server/account
import server/config
import server/db { Db }
import server/http
import server/session { Sessions }
import server/session_sql
import ./access { Role }
import ./accounts
import ./database
import ./sending { Mailer }
import ./terminals
import ./trees
import ./reports
import ./units
import ./incidents
import ./storms
import ./notes
import ./retries

// No mail is completed except by the function that's proved to first save it as unconfirmed.
claim never uses smtp.Client.end_data except [sending.send]

// Only what an upload finds can open an incident, let it be closed, or take that back.
claim never uses incidents.open except [reports.record_frames]
claim never uses incidents.save_recovery except [reports.record_frames]
claim never uses incidents.undo_recovery except [reports.record_frames]

// Only an upload can give an incident a storm or a shared mail.
claim never uses incidents.put_in_storm except [storms.gather]
claim never uses storms.gather except [reports.upload]

// An upload can't change a tree's boot without forgetting its frames.
claim never uses access.set_boot except [units.restart_numbering]

fn add_routes(edit router: http.Router<Text>, mailer: Mailer) {
  from mailer

  accounts.add_routes(edit router)
  terminals.add_routes(edit router)
  trees.add_routes(edit router)
  reports.add_routes(edit router)
  units.add_routes(edit router)
  incidents.add_routes(edit router)
  storms.add_routes(edit router)
  notes.add_routes(edit router)
  retries.add_routes(edit router)
  router.background(() => sending.run(mailer))
  router.health("/healthz", () => can_reach_database())
}

// Two connections are kept for statements outside a transaction, so uploads can't hold this up.
fn can_reach_database() -> Bool {
  _ = tasks.limit_waits(2s, () => db.one<Int>("select 1")) catch _ { return false }
  true
}

fn main() {
  system.private_file_modes()
  host = settings.host("HOST") else "127.0.0.1"
  port = settings.port("PORT") else 8080
  http_config = http.Config { max_body: 131_072, staff_role: Int(Role.admin) }

  // Check the settings first, since a migration can't be undone.
  http_config.validate(host)
  mailer = Mailer.from_settings()
  session.bearer_only()
  account.reserve_hash_memory()

  // A tree's uploads all write the same few rows, so they take turns by a lock on the tree, where
  // serializable transactions would keep conflicting.
  var opened = db.open_from_settings(db.all_read_committed())
  opened.migrate<database.Migrations>()
  with Db = opened, Sessions = session_sql.in_db() { accounts.add_first_admin() }

  cores.each(config.core_count(port), _ => {
    with Db = opened, Sessions = session_sql.in_db() {
      http.serve(
        host,
        port,
        http_config,
        access.sign_in,
        http.json_errors,
        router => add_routes(edit router, mailer),
      )
    }
  })
}
