// Helpers for the tests that run the real server beside an empty database, on a simulated network
// and clock.
import json
import server/db { Schema }
import server/scenarios { Reply, TestClient, anonymous, as_user }
import server/test_db
import ./access { Role }
import ./database
import ./main

pub fn with_server(scene: fn()) {
  settings = ["CLERK_EMAIL={email_of("clerk")}", "CLERK_PASSWORD={password_of("clerk")}"]
  test_db.run(main.main, database.Migrations.steps, settings: [settings[0], settings[1]], scene)
}

pub fn email_of(name: Str) -> Text { "{name}@chamber.example" }
pub fn password_of(name: Str) -> Text { "{name}'s long password" }

pub fn try_login(email: Str, password: Str) -> Reply {
  anonymous().post("/login", json.object().put("email", email).put("password", password).finish())
}

pub fn signed_in(name: Str) -> TestClient {
  as_user(name).with_login(try_login(email_of(name), password_of(name)))
}

pub fn try_enrol(clerk: TestClient, name: Str, email: Str, role: Role) -> Reply {
  clerk.post(
    "/people",
    json.object().put("name", name).put("email", email).put("role", role).finish(),
  )
}

// Returns their id on the roll.
pub fn enrol(clerk: TestClient, name: Str, role: Role = :member) -> Int {
  try_enrol(clerk, name, email_of(name), role).int_at("id")
}

pub fn is_refused(reply: Reply, status: Int, code: Str) -> Bool {
  reply.status() == status and reply.text_at("code") == code
}
