// These tests run the real server beside an empty database, on a simulated network and clock.
import keys { FakeKeys }
import sql
import server/db { Schema }
import server/scenarios { anonymous }
import server/test_db

with scenarios

// The test database accepts any client, so its password is empty.
with Keys, KeyChecks = FakeKeys.with_keys([("DATABASE_URL", "".bytes)])

test "anyone can list the divisions, newest first" {
  two_divisions: Sql = """
    insert into division (question, opened_at, closes_at)
    values ('First', now(), now() + '8 min'), ('Second', now(), now() + '8 min')
    """

  test_db.run(
    main,
    database.Migrations.steps,
    settings: ["SMTP=log", "MAIL_FROM=divisions@chamber.example"],
    inserts: [two_divisions],
    () => {
      page = anonymous().get("/divisions")
      expect page.int_at("items.size") == 2 and page.text_at("items.0.question") == "Second"
    },
  )
}
