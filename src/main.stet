// Runs a hybrid chamber's divisions. Any number of copies can share the database. NOTES.md lists
// the rules that must always hold.

import cores
import settings
import system
import server/account
import server/config
import server/db { Db }
import server/email_codes
import server/http
import server/session
import server/session_sql
import ./account_mail { Mailer }
import ./accounts
import ./certificates
import ./counts
import ./database
import ./divisions
import ./first_clerk
import ./journal
import ./ledger
import ./lobby_votes
import ./publishing
import ./remote_votes
import ./result_sheet
import ./results
import ./roll

// Only these functions write to the database, so a new route can't go round the ledger's rules
// unless it's added here. The others open a division, write the roll, and keep the log's lines.
claim never uses Db.write except [
  ledger.update,
  divisions.open_division,
  roll.add_person,
  roll.amend_person,
  accounts.claim_entry,
  first_clerk.add_from_settings,
  journal.save,
  journal.log,
]

// Joining marks an entry as confirmed only once a code has been accepted, in that same request.
claim before accounts.claim_entry(_, _, _) inside accounts.join { email_codes.confirm returned _ }

fn add_routes(edit router: http.Router<Text>, mailer: Mailer) {
  from mailer

  accounts.add_routes(edit router, mailer)
  roll.add_routes(edit router)
  divisions.add_routes(edit router)
  remote_votes.add_routes(edit router)
  lobby_votes.add_routes(edit router)
  certificates.add_routes(edit router)
  counts.add_routes(edit router)
  publishing.add_routes(edit router)
  results.add_routes(edit router)
  result_sheet.add_routes(edit router)
  router.background(() => journal.log_leftovers())
  router.health("/healthz", () => true)
}

pub fn main() {
  system.private_file_modes()
  session.bearer_only()
  account.reserve_hash_memory()
  host = settings.host("HOST") else "127.0.0.1"
  port = settings.port("PORT") else 8080
  http_config = http.Config { max_body: 65_536 }

  // Check the settings first, since a migration can't be undone.
  http_config.validate(host)
  _ = Mailer.from_settings()

  // A whole chamber writes to one division at once. At this level its votes queue for the
  // division's lock, where serializable transactions would keep failing and starting again.
  var opened = db.open_from_settings(db.all_read_committed())
  opened.migrate<database.Migrations>()
  with Db = opened { first_clerk.add_from_settings() }

  cores.each(config.core_count(port), _ => {
    mailer = Mailer.from_settings()
    with Db = opened, session.Sessions = session_sql.in_db() {
      http.serve(
        host,
        port,
        http_config,
        accounts.sign_in,
        http.json_errors,
        (edit router: http.Router<Text>) => add_routes(edit router, mailer),
      )
    }
  })
}
