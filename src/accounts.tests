import keys { FakeKeys }
import server/scenarios {
  anonymous, as_user, becomes_true, checkpoint, consistently, move_clock, set_peer, wait,
}
import ./scenes {
  ask_for_code, call_division, email_of, enrol, is_refused, joined, mailed_code, password_of,
  signed_in, try_join, try_login, vote, with_server,
}

with scenarios, Keys, KeyChecks = FakeKeys.with_keys([("DATABASE_URL", "".bytes)])

test "a member confirms their address once, and from then on signs in" {
  with_server(() => {
    (clerk, email) = (signed_in("clerk"), email_of("ann"))
    id = enrol(clerk, "ann")
    expect try_login(email, password_of("ann")).status() == 401
    expect not clerk.get("/people").contains("confirmed_at")

    code = mailed_code(email)
    joined = try_join(email, code, password_of("ann"))
    expect joined.status() == 201 and joined.int_at("id") == id
    expect clerk.get("/people").is_time_near("items.1.confirmed_at", 0s)
    expect try_login(email, password_of("ann")).status() == 200

    expect try_join(email, code, "a thief's password").status() == 409
    expect try_login(email, "a thief's password").status() == 401
  })
}

test "a code that's wrong, another address's or over an hour old confirms nothing" {
  with_server(() => {
    clerk = signed_in("clerk")
    for name in ["ann", "bo"] { _ = enrol(clerk, name) }
    code = mailed_code(email_of("ann"))
    password = password_of("ann")
    expect is_refused(try_join(email_of("ann"), "k7qm-2x9d-ht4b", password), 403, "bad_code")
    expect is_refused(try_join(email_of("bo"), code, password), 403, "bad_code")
    expect is_refused(try_join(email_of("clerk"), code, password), 403, "bad_code")
    move_clock(61m)
    expect is_refused(try_join(email_of("ann"), code, password), 403, "bad_code")
    expect not clerk.get("/people").contains("confirmed_at")
  })
}

test "only those who have yet to join are mailed, and everyone gets the same reply" {
  with_server(() => {
    _ = enrol(signed_in("clerk"), "ann")
    since = checkpoint()
    for name in ["stranger", "clerk"] { expect ask_for_code(email_of(name)).status() == 202 }
    _ = mailed_code(email_of("ann"))
    expect consistently(5s, () => since.outgoing_calls("MAIL").size == 1)
  })
}

test "a code that's asked for while the relay is down arrives once it's back" {
  with_server(() => {
    _ = enrol(signed_in("clerk"), "ann")
    set_peer("smtp", :down)
    expect ask_for_code(email_of("ann")).status() == 202
    wait(5s)
    set_peer("smtp", :ok)
    since = checkpoint()
    expect becomes_true(1m, () => not since.outgoing_calls("MAIL {email_of("ann")}").is_empty())
  })
}

test "a mailed code replaces a forgotten password once, and ends the old sessions" {
  with_server(() => {
    clerk = signed_in("clerk")
    (ann, division) = (joined(clerk, "ann").client, call_division(clerk))
    code = mailed_code(email_of("ann"), "/password/code")
    form = json.object().put("code", code).put("password", "her new password").finish()
    expect anonymous().post("/password", form).status() == 204
    expect anonymous().post("/password", form).status() == 403

    expect vote(ann, division, :aye).status() == 401
    expect try_login(email_of("ann"), password_of("ann")).status() == 401
    again = as_user("ann").with_login(try_login(email_of("ann"), "her new password"))
    expect vote(again, division, :aye).status() == 200
  })
}
