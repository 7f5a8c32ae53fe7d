import keys { FakeKeys }
import server/scenarios {
  anonymous, as_user, becomes_true, checkpoint, consistently, move_clock, set_peer, wait,
}
import ./scenes {
  ask_for_code, confirmed, email_of, enrol, is_refused, mailed_code, password_of, signed_in,
  try_enrol, try_join, try_login, with_server,
}

with scenarios, Keys, KeyChecks = FakeKeys.with_keys([("DATABASE_URL", "".bytes)])

test "a member confirms their address once, and from then on signs in" {
  with_server(() => {
    (clerk, email) = (signed_in("clerk"), email_of("ann"))
    id = enrol(clerk, "ann")
    expect try_login(email, password_of("ann")).status() == 401
    expect not clerk.get("/people").contains("confirmed_at")

    code = mailed_code(email)
    joined = try_join(email, code, password_of("ann"))
    expect joined.status() == 201 and joined.int_at("id") == id
    expect clerk.get("/people").is_time_near("items.1.confirmed_at", 0s)
    expect try_login(email, password_of("ann")).status() == 200

    expect try_join(email, code, "a thief's password").status() == 409
    expect try_login(email, "a thief's password").status() == 401
  })
}

test "a code that's wrong, another address's or over an hour old confirms nothing" {
  with_server(() => {
    clerk = signed_in("clerk")
    for name in ["ann", "bo"] { _ = enrol(clerk, name) }
    code = mailed_code(email_of("ann"))
    password = password_of("ann")
    expect is_refused(try_join(email_of("ann"), "k7qm-2x9d-ht4b", password), 403, "bad_code")
    expect is_refused(try_join(email_of("bo"), code, password), 403, "bad_code")
    expect is_refused(try_join(email_of("clerk"), code, password), 403, "bad_code")
    move_clock(61m)
    expect is_refused(try_join(email_of("ann"), code, password), 403, "bad_code")
    expect not clerk.get("/people").contains("confirmed_at")
  })
}

test "only those who have yet to join are mailed, and everyone gets the same reply" {
  with_server(() => {
    _ = enrol(signed_in("clerk"), "ann")
    since = checkpoint()
    for name in ["stranger", "clerk"] { expect ask_for_code(email_of(name)).status() == 202 }
    _ = mailed_code(email_of("ann"))
    expect consistently(5s, () => since.outgoing_calls("MAIL").size == 1)
  })
}

test "an address may be typed in any case, and needn't be ASCII" {
  with_server(() => {
    clerk = signed_in("clerk")
    for (enrolled, typed) in [
      ("Ann@Chamber.example", "aNN@chamber.EXAMPLE"),
      ("zoë@chämber.example", "Zoë@chämber.example"),
    ] {
      expect try_enrol(clerk, "A member", enrolled, :member).status() == 201
      expect try_join(typed, mailed_code(typed), password_of("ann")).status() == 201
    }
  })
}

test "a code that's asked for while the relay is down arrives once it's back" {
  with_server(() => {
    _ = enrol(signed_in("clerk"), "ann")
    set_peer("smtp", :down)
    expect ask_for_code(email_of("ann")).status() == 202
    wait(5s)
    set_peer("smtp", :ok)
    since = checkpoint()
    expect becomes_true(1m, () => not since.outgoing_calls("MAIL {email_of("ann")}").is_empty())
  })
}

test "members and tellers can't read the roll, or add to it" {
  with_server(() => {
    clerk = signed_in("clerk")
    for role in [Role.member, Role.teller] {
      _ = enrol(clerk, role.name, role)
      caller = confirmed(role.name)
      expect is_refused(caller.get("/people"), 403, "wrong_role")
      expect is_refused(try_enrol(caller, "Eve", email_of("eve"), :clerk), 403, "wrong_role")
    }
  })
}

test "a mailed code replaces a forgotten password once, and ends the old sessions" {
  with_server(() => {
    clerk = signed_in("clerk")
    (ann, division) = (scenes.joined(clerk, "ann").client, scenes.call_division(clerk))
    code = mailed_code(email_of("ann"), "/password/code")
    form = json.object().put("code", code).put("password", "her new password").finish()
    expect anonymous().post("/password", form).status() == 204
    expect anonymous().post("/password", form).status() == 403

    expect scenes.vote(ann, division, :aye).status() == 401
    expect try_login(email_of("ann"), password_of("ann")).status() == 401
    again = as_user("ann").with_login(try_login(email_of("ann"), "her new password"))
    expect scenes.vote(again, division, :aye).status() == 200
  })
}

test "a code that's asked for in another case is mailed to the roll's address, and joins" {
  with_server(() => {
    id = try_enrol(signed_in("clerk"), "Öz", "ÖZ@chamber.example", :member).int_at("id")
    code = mailed_code("öz@chamber.example", to: "Öz@chamber.example")
    expect try_join("öz@chamber.example", code, password_of("öz")).int_at("id") == id
    for email in ["öz@chamber.example", "ÖZ@chamber.example"] {
      expect try_login(email, password_of("öz")).status() == 200
    }
  })
}

test "an address gets five codes an hour, however its domain is spelled" {
  with_server(() => {
    _ = try_enrol(signed_in("clerk"), "Mu", "mu@müller.example", :member)
    since = checkpoint()
    for email in ["mu@MÜLLER.example", "mu@xn--mller-kva.example"] {
      for _ in 0..3 {
        expect ask_for_code(email).status() == 202
        wait(2s)  // Requests that arrive together may share a mail.
      }
    }

    expect since.outgoing_calls("MAIL mu@xn--mller-kva.example").size == 5
    expect since.outgoing_calls("MAIL").size == 5
  })
}
