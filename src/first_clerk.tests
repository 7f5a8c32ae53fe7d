// The clerk from the settings, who is added only once.
import keys { FakeKeys }
import server/scenarios { TestClient, start }
import ./scenes {
  email_of, password_of, signed_in, spellings, try_login, try_readdress, with_server,
}

with scenarios, Keys, KeyChecks = FakeKeys.with_keys([("DATABASE_URL", "".bytes)])

// Restarts with that setting, and checks that it adds nobody.
fn expect_nobody_added(clerk: TestClient, setting: Str) {
  roll = clerk.get("/people").body
  start(["CLERK_EMAIL={setting}"])
  expect clerk.get("/people").body == roll
}

test "a clerk whose address was changed doesn't come back when the setting is in punycode" {
  with_server(() => {
    (plain, in_punycode) = ("clerk@müller.example", "clerk@xn--mller-kva.example")
    start(["CLERK_EMAIL={plain}"])
    other = signed_in("clerk")
    expect try_readdress(other, 2, email_of("flo")).status() == 200
    expect_nobody_added(other, in_punycode)
    for email in [plain, in_punycode] {
      expect try_login(email, password_of("clerk")).status() == 401
    }
  })
}

test "no spelling of a clerk's setting adds them again, before or after their address is changed" {
  set_time_limit(5m)
  first = each(spellings())
  with_server(() => {
    start(["CLERK_EMAIL={first}"])
    other = signed_in("clerk")
    expect_nobody_added(other, spellings()[0])
    expect try_readdress(other, 2, email_of("flo")).status() == 200
    for later in spellings() { expect_nobody_added(other, later) }

    start(["CLERK_EMAIL=emile@müller.example"])
    expect other.get("/people").int_at("items.size") == 3
  })
}
