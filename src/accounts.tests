import keys { FakeKeys }
import server/scenarios
import ./scenes { email_of, signed_in, try_login, with_server }

with scenarios, Keys, KeyChecks = FakeKeys.with_keys([("DATABASE_URL", "".bytes)])

test "the first clerk signs in with the password from the settings, and signs out" {
  with_server(() => {
    expect try_login(email_of("clerk"), "a wrong password").status() == 401
    clerk = signed_in("clerk")
    expect clerk.get("/people").status() == 200
    expect clerk.post("/logout", "").status() == 204
    expect clerk.get("/people").status() == 401
  })
}
