import keys { FakeKeys }
import server/scenarios { anonymous }
import ./scenes { enrol, is_refused, signed_in, try_enrol, with_server }

with scenarios, Keys, KeyChecks = FakeKeys.with_keys([("DATABASE_URL", "".bytes)])

test "a clerk enrols people, and strangers can't read the roll" {
  with_server(() => {
    clerk = signed_in("clerk")
    ann = enrol(clerk, "ann")
    roll = clerk.get("/people")
    expect roll.int_at("items.size") == 2 and roll.text_at("items.0.role") == "clerk"
    expect roll.int_at("items.1.id") == ann and roll.text_at("items.1.role") == "member"
    expect anonymous().get("/people").status() == 401
    expect try_enrol(anonymous(), "Eve", "eve@chamber.example", :member).status() == 401
  })
}

test "an address is on the roll once, whatever its case" {
  with_server(() => {
    clerk = signed_in("clerk")
    _ = enrol(clerk, "ann")
    expect is_refused(try_enrol(clerk, "Ann", "Ann@Chamber.example", :teller), 409, "email_taken")
  })
}

test "an entry needs a name and an address that can be mailed" {
  with_server(() => {
    clerk = signed_in("clerk")
    for email in ["", "ann", "ann@chamber", "ann%evil.example@chamber.example"] {
      expect try_enrol(clerk, "Ann", email, :member).status() == 400
    }

    for name in [" ".repeat(2), "a".repeat(201), "A\u{0}nn".repeat(1)] {
      expect try_enrol(clerk, name, "ann@chamber.example", :member).status() == 400
    }
  })
}
