// The clerk from the settings, who is added only once.
import keys { FakeKeys }
import sql
import tasks
import server/scenarios { TestClient, kill, start }
import ./scenes {
  after, call_division, confirmed, email_of, enrol, password_of, readdress, run_sql_slowly,
  signed_in, spellings_of_emile, try_enrol, try_login, try_readdress, vote, with_server,
  with_upgraded_server,
}

with scenarios, Keys, KeyChecks = FakeKeys.with_keys([("DATABASE_URL", "".bytes)])

test "the first clerk signs in with the password from the settings, and signs out" {
  with_server(() => {
    expect try_login(email_of("clerk"), "a wrong password").status() == 401
    clerk = signed_in("clerk")
    expect clerk.get("/people").status() == 200
    expect clerk.post("/logout", "").status() == 204
    expect clerk.get("/people").status() == 401
  })
}

test "a clerk from the settings isn't added with an address that's on the roll" {
  with_server(() => {
    _ = try_enrol(signed_in("clerk"), "Ann", "ann@müller.example", :member)
    email = each("ann@müller.example", "ann@xn--mller-kva.example", "bo@müller.example")
    kill()
    start(["CLERK_EMAIL={email}"])
    expect signed_in("clerk").get("/people").int_at("items.size")
      == if email.starts_with("bo") { 3 } else { 2 }
  })
}

test "a clerk from the settings waits for an enrolment of the same address, and isn't added" {
  with_server(() => {
    clerk = signed_in("clerk")
    _ = tasks.all(
      () => run_sql_slowly("""
        with held as (select id from person where role = 'clerk' for no key update)
        insert into person (name, email, role) select 'Mu', 'mu@müller.example', 'member' from held
        """),
      () => after(100ms, () => start(["CLERK_EMAIL=mu@xn--mller-kva.example"])),
    )

    expect clerk.get("/people").int_at("items.size") == 2
  })
}

// ## After their address has changed

test "the first clerk can vote by a new address, and the settings don't bring back the old one" {
  with_server(() => {
    first = signed_in("clerk")
    _ = enrol(first, "second", :clerk)
    expect try_readdress(first, 1, email_of("flo")).status() == 409
    expect first.get("/people").text_at("items.0.email") == email_of("clerk")

    second = confirmed("second")
    readdress(second, 1, email_of("clerk"), email_of("flo"))
    expect second.patch("/people/1", `{"role":"member"}`).status() == 200
    kill()
    start([])
    expect try_login(email_of("clerk"), password_of("clerk")).status() == 401
    expect second.get("/people").int_at("items.size") == 2
    expect vote(confirmed("flo"), call_division(second), :aye).status() == 200
  })
}

// Restarts with that setting, and checks that it adds nobody.
fn expect_nobody_added(clerk: TestClient, setting: Str) {
  roll = clerk.get("/people").body
  start(["CLERK_EMAIL={setting}"])
  expect clerk.get("/people").body == roll
}

test "a clerk whose address was changed doesn't come back when the setting is in punycode" {
  with_server(() => {
    (plain, in_punycode) = ("clerk@müller.example", "clerk@xn--mller-kva.example")
    start(["CLERK_EMAIL={plain}"])
    other = signed_in("clerk")
    expect try_readdress(other, 2, email_of("flo")).status() == 200
    expect_nobody_added(other, in_punycode)
    for email in [plain, in_punycode] {
      expect try_login(email, password_of("clerk")).status() == 401
    }
  })
}

test "no spelling of a clerk's setting adds them again, before or after their address is changed" {
  set_time_limit(5m)
  first = each(spellings_of_emile())
  with_server(() => {
    start(["CLERK_EMAIL={first}"])
    other = signed_in("clerk")
    expect_nobody_added(other, spellings_of_emile()[0])
    expect try_readdress(other, 2, email_of("flo")).status() == 200
    for later in spellings_of_emile() { expect_nobody_added(other, later) }

    start(["CLERK_EMAIL=emile@müller.example"])
    expect other.get("/people").int_at("items.size") == 3
  })
}

// ## A clerk whom the fourth release added

// What it saved when it added a clerk, who is entry 1 and now has `address`.
fn added_earlier(setting: Str, address: Str) -> List<Sql> {
  [
    "insert into st_added_admin values (encode(sha256(convert_to({setting.lower_ascii()}, 'UTF8')), 'hex'))",
    "insert into st_member (id, name, login_name, stamp) values ('old', {address}, {address}, '')",
    "insert into person (name, email, role, account_id) values ('Clerk', {address}, 'clerk', 'old')",
  ]
}

test "nor does one bring back a clerk whose address was changed before the upgrade" {
  set_time_limit(5m)
  first = each(spellings_of_emile())
  with_upgraded_server(added_earlier(first, email_of("flo")), release: :fourth, () => {
    other = signed_in("clerk")
    for later in spellings_of_emile() { expect_nobody_added(other, later) }
  })
}

// This setting mixes cases and encodings, so its hash wouldn't be guessed.
test "nor one who was added before the upgrade, and whose address is changed after it" {
  first = "\u{c9}le\u{301}onore@chamber.example"
  with_upgraded_server(added_earlier(first, first), release: :fourth, () => {
    other = signed_in("clerk")
    expect try_readdress(other, 1, email_of("flo")).status() == 200
    expect_nobody_added(other, email_of("éléonore"))
  })
}
