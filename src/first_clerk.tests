// The clerk from the settings, who is added only once.
import keys { FakeKeys }
import sql
import tasks
import server/scenarios { TestClient, start }
import ./scenes {
  after, email_of, password_of, run_sql_slowly, signed_in, spellings, try_login, try_readdress,
  with_server, with_upgraded_server,
}

with scenarios, Keys, KeyChecks = FakeKeys.with_keys([("DATABASE_URL", "".bytes)])

// Restarts with that setting, and checks that it adds nobody.
fn expect_nobody_added(clerk: TestClient, setting: Str) {
  roll = clerk.get("/people").body
  start(["CLERK_EMAIL={setting}"])
  expect clerk.get("/people").body == roll
}

test "a clerk whose address was changed doesn't come back when the setting is in punycode" {
  with_server(() => {
    (plain, in_punycode) = ("clerk@müller.example", "clerk@xn--mller-kva.example")
    start(["CLERK_EMAIL={plain}"])
    other = signed_in("clerk")
    expect try_readdress(other, 2, email_of("flo")).status() == 200
    expect_nobody_added(other, in_punycode)
    for email in [plain, in_punycode] {
      expect try_login(email, password_of("clerk")).status() == 401
    }
  })
}

test "no spelling of a clerk's setting adds them again, before or after their address is changed" {
  set_time_limit(5m)
  first = each(spellings())
  with_server(() => {
    start(["CLERK_EMAIL={first}"])
    other = signed_in("clerk")
    expect_nobody_added(other, spellings()[0])
    expect try_readdress(other, 2, email_of("flo")).status() == 200
    for later in spellings() { expect_nobody_added(other, later) }

    start(["CLERK_EMAIL=emile@müller.example"])
    expect other.get("/people").int_at("items.size") == 3
  })
}

// What the last release saved when it added a clerk, who is entry 1 and now has `address`.
fn added_earlier(setting: Str, address: Str) -> List<Sql> {
  [
    "insert into st_added_admin values (encode(sha256(convert_to({setting.lower_ascii()}, 'UTF8')), 'hex'))",
    "insert into st_member (id, name, login_name, stamp) values ('old', {address}, {address}, '')",
    "insert into person (name, email, role, account_id) values ('Clerk', {address}, 'clerk', 'old')",
  ]
}

test "nor does one bring back a clerk whose address was changed before the upgrade" {
  set_time_limit(5m)
  first = each(spellings())
  with_upgraded_server(added_earlier(first, email_of("flo")), release: :fourth, () => {
    other = signed_in("clerk")
    for later in spellings() { expect_nobody_added(other, later) }
  })
}

// This setting mixes cases and encodings, so its hash wouldn't be guessed.
test "nor one who was added before the upgrade, and whose address is changed after it" {
  first = "\u{c9}le\u{301}onore@chamber.example"
  with_upgraded_server(added_earlier(first, first), release: :fourth, () => {
    other = signed_in("clerk")
    expect try_readdress(other, 1, email_of("flo")).status() == 200
    expect_nobody_added(other, email_of("éléonore"))
  })
}

test "a clerk from the settings waits for an enrolment of the same address, and isn't added" {
  with_server(() => {
    clerk = signed_in("clerk")
    _ = tasks.all(
      () => run_sql_slowly("""
        with held as (select id from person where role = 'clerk' for no key update)
        insert into person (name, email, role) select 'Mu', 'mu@müller.example', 'member' from held
        """),
      () => after(100ms, () => start(["CLERK_EMAIL=mu@xn--mller-kva.example"])),
    )

    expect clerk.get("/people").int_at("items.size") == 2
  })
}
