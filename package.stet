stet 55 sha384:26ddffcae810c9e652173bd82c143449b901fbec22662ef3d37be99e9c436ea6b13803723d2f2c6d0cbd96cded67af8a

// All that this program may access.
limits src/main.stet
  may listen on ($HOST or 127.0.0.1):($PORT or 8080)
  may connect to $DATABASE_URL, $SMTP

  // One file says which rows a statement can reach. Plain SQL can reach any.
  only src/access may use server/tables
  only src/accounts, src/first_clerk may use src/access.roll_for_accounts
  only src/accounts may use members.allowed_by_app, password_reset.send_codes
  only src/first_clerk may use src/access.first_clerks, src/access.earlier_settings
  only src/journal may use src/access.unlogged, src/access.unlogged_times, db.skip_caller_check
  only src/logged_routes may use src/journal.save, src/journal.log_promptly
  only src/journal, src/counts may use db.beside_the_request
  only src/ledger may use db.unchecked, server/db_group.update  // A group's key can name any row.

  // That loses its line if the database's answer to the commit is lost, or the server is killed.
  only src/accounts, src/first_clerk may use server/db.Tx.log_after_commit  // The accounts library calls it.
