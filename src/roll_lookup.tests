// A roll that has one address twice. No route saves one now, but earlier releases did. The other
// tests of spellings are in addresses.tests.
import keys { FakeKeys }
import server/scenarios { as_user }
import ./scenes {
  email_of, is_refused, mailed_code, password_of, run_sql, seated, signed_in, try_enrol, try_join,
  try_login, with_server,
}

with scenarios, Keys, KeyChecks = FakeKeys.with_keys([("DATABASE_URL", "".bytes)])

test "two entries that share a mailbox each still sign in by their own spelling" {
  with_server(() => {
    _ = try_enrol(signed_in("clerk"), "Mu", "mu@müller.example", :member)
    run_sql(
      "insert into person (name, email, role) values ('Mu', 'mu@xn--mller-kva.example', 'member')"
    )
    to = "mu@xn--mller-kva.example"
    for i, email in ["mu@müller.example", to] {
      expect try_join(email, mailed_code(email, to: to), password_of("{i}")).int_at("id") == i + 2
      expect try_login(email, password_of("{i}")).status() == 200
    }
  })
}

// Only the second is a teller, who may list the members.
fn members_status(name: Str) -> Int {
  as_user(name).with_login(try_login(email_of(name), password_of("clerk"))).get("/members").status()
}

// The first four releases enrolled these as different people, and went by the second when it was
// typed with a capital I.
test "where the roll has one address twice, each spelling signs in to the entry that it did" {
  with_server(() => {
    first = seated([("i\u{307}pek", :member), ("\u{130}pek", :teller)])[0].id
    expect members_status("i\u{307}pek") == 403 and members_status("i\u{307}PEK") == 403
    expect members_status("\u{130}pek") == 200 and members_status("I\u{307}pek") == 200
    again = try_enrol(signed_in("clerk"), "Again", email_of("I\u{307}PEK"), :member)
    expect is_refused(again, 409, "email_taken")

    // Once the first is inactive and has no account, its spelling leads to the second.
    run_sql("update person set is_active = false, account_id = null where id = {first}")
    expect members_status("i\u{307}pek") == 200
  })
}

// Otherwise someone who could sign in by a spelling wouldn't be found by it.
test "spellings that the first four releases took for one address are still one" {
  for code in 0x80..0x20000 {
    c = Char.of(u32(code)) else continue
    email = "a{c}@a{c}.example"
    expect mailbox(earlier_key(email)) == mailbox(email)
  }
}
