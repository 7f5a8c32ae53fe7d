// Starting the server.
import keys { FakeKeys }
import server/scenarios { anonymous, becomes_true, mail_relay_address, run_command, start }
import server/test_db

with scenarios, Keys, KeyChecks = FakeKeys.with_keys([("DATABASE_URL", "".bytes)])

test "without MAIL_FROM the server stops before it makes a table, and with it anyone sees its health" {
  test_db.run(main, [], autostart: false, settings: ["SMTP={mail_relay_address("smtp")}"], () => {
    refused = run_command("")
    expect refused.exit_code == 2 and refused.stderr.contains("MAIL_FROM")
    expect test_db.rows("select tablename from pg_tables where schemaname = 'public'").is_empty()

    start(["MAIL_FROM=divisions@chamber.example"])
    expect becomes_true(1m, () => anonymous().get("/healthz").end is :status(200))
  })
}
