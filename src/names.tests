import json
import keys { FakeKeys }
import server/scenarios { TestClient }
import ./scenes { email_of, signed_in, try_enrol, with_server }

with scenarios, Keys, KeyChecks = FakeKeys.with_keys([("DATABASE_URL", "".bytes)])

// Tries a name by enrolling it and by amending entry 1. `saved` is none if it should be refused.
fn check_name(clerk: TestClient, typed: Str, saved: Str?) {
  email = email_of("member{clerk.get("/people").int_at("items.size")}")
  enrolled = try_enrol(clerk, typed, email, :member)
  amended = clerk.patch("/people/1", json.object().put("name", typed).finish())
  if saved is some(name) {
    expect enrolled.text_at("name") == name and amended.text_at("name") == name
  } else {
    expect enrolled.status() == 400 and amended.status() == 400
  }
}

test "a name that can't be read is refused, and any other is saved without the spaces around it" {
  with_server(() => {
    clerk = signed_in("clerk")
    for name in ["Ann\nAbara", "Ann\tAbara", "\u{202e}Ann Abara", "\u{3164}"] {
      check_name(clerk, name, saved: none)
    }

    check_name(clerk, "  Lead ", saved: "Lead")
    persian = "\u{639}\u{644}\u{6cc}\u{200c}\u{631}\u{636}\u{627}"
    check_name(clerk, persian, saved: persian)
  })
}
